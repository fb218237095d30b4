// A meeting as an .ics file (RFC 5545), which other calendars can import.
import time
import ../../share/schedule { Span }

pub data Event { id: Text, span: Span, subject: Text, place: Text, note: Text }

pub fn write(meeting: Event, now: Moment) -> Text {
  lines: List<Text> = [
    "BEGIN:VCALENDAR",
    "VERSION:2.0",
    "PRODID:-//Accord//EN",
    "BEGIN:VEVENT",
    "UID:accord-{meeting.id}",
    "DTSTAMP:{stamp(now)}",
    "DTSTART:{stamp(meeting.span.start)}",
    "DTEND:{stamp(meeting.span.end)}",
    "SUMMARY:{escape(meeting.subject)}",
    "LOCATION:{escape(meeting.place)}",
    "DESCRIPTION:{escape(meeting.note)}",
    "END:VEVENT",
    "END:VCALENDAR",
  ]

  lines.map(line => "{fold(line)}\r\n").join("")
}

fn stamp(at: Moment) -> Text {
  time.Timestamp.of(at).format_fixed(0).replace("-", "").replace(":", "")
}

fn escape(text: Str) -> Text {
  text
    .replace(`\`, `\\`)
    .replace(";", `\;`)
    .replace(",", `\,`)
    .replace("\r", "")
    .replace("\n", `\n`)
}

// A line may have 75 bytes, including the space that marks it as going on from the last.
fn fold(line: Str) -> Text {
  var pieces = List<Text>(), rest = line
  while not rest.is_empty() {
    piece = rest.first_bytes(74)
    pieces.push(piece)
    rest = rest[piece.size..]
  }

  pieces.join("\r\n ")
}

expect escape("Tea, cake; a\\b\r\nEND:VEVENT") == `Tea\, cake\; a\\b\nEND:VEVENT`
expect fold("a{"é".repeat(40)}") == "a{"é".repeat(36)}\r\n {"é".repeat(4)}"
