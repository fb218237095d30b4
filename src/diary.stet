// Who is booked when, as far as one reader may know. A first screen asks that about thousands of
// times, so the meetings are read from the store once, and sorted by person here.
import ../share/schedule { Span }
import ./meeting { Meeting }

data Entry { meeting_id: Str, span: Span }

// Both are by person. `known` has just the meetings whose polls the reader is part of.
pub type Diary { all: Map<Str, List<Entry>>, known: Map<Str, List<Entry>> }

// Each meeting is paired with its poll's id.
pub fn Diary.new(meetings: [(Text, Meeting)], readers_polls: Set<Text>) -> Diary {
  from meetings

  claim every person_id: Text {
    every id: Text {
      every span: Span {
        every has_accepted: Bool {
          result.shows(id, person_id, span, has_accepted)
            == ((has_accepted or readers_polls.has(id)) and any it in meetings {
              it.0 == id and it.1.attendees.has(person_id) and it.1.span().overlaps(span)
            })
        }
      }
    }
  }

  made = Diary {
    all: by_person(meetings, _ => true),
    known: by_person(meetings, id => readers_polls.has(id)),
  }

  prove every (id, booked) in meetings {
    every person_id in booked.attendees {
      entry = Entry { meeting_id: id, span: booked.span() }
      made.all.get(person_id)?.has(entry) == true
        and (made.known.get(person_id)?.has(entry) == true) == readers_polls.has(id)
    }
  }

  made
}

fn by_person(
  meetings: [(Text, Meeting)],
  is_wanted: pure fn(Str) -> Bool,
) -> Map<Str, List<Entry>> {
  claim every person_id: Text {
    every entry: Entry {
      (result.get(person_id)?.has(entry) == true)
        == (is_wanted(entry.meeting_id) and entry.is_among(meetings, person_id))
    }
  }

  var found = Map<Str, List<Entry>>()
  for at, (meeting_id, booked) in meetings {
    invariant every person_id: Text {
      every entry: Entry {
        (found.get(person_id)?.has(entry) == true)
          == (is_wanted(entry.meeting_id) and entry.is_among(meetings[..at], person_id))
      }
    }

    if not is_wanted(meeting_id) { continue }
    added = Entry { meeting_id, span: booked.span() }
    spec so_far = found
    for done, attendee in booked.attendees {
      invariant every person_id: Text {
        every entry: Entry {
          (found.get(person_id)?.has(entry) == true)
            == (so_far.get(person_id)?.has(entry) == true
              or (entry == added and booked.attendees[..done].has(person_id)))
        }
      }

      found.get_or_insert(attendee, []).push(added)
    }
  }

  found
}

// A meeting that's hidden from the reader only counts for someone whose answer it suspends.
// Otherwise anyone could start a poll for each colleague, and read off from the warnings who is in
// that meeting.
pub fn Diary.meetings_of(self, person_id: Str, span: Span, has_accepted: Bool) -> List<Text> {
  claim every id: Text { result.has(id) == @shows(id, person_id, span, has_accepted) }

  counted: read Map<Str, List<Entry>> = if has_accepted { @all } else { @known }
  entries = counted.get(person_id) else return []
  entries.filter_map(it => if it.span.overlaps(span) { Text(it.meeting_id) } else { none })
}

// ## For proofs

// Whether the meeting `id` counts as booking this person during the span.
pub spec fn Diary.shows(self, id: Str, person_id: Str, span: Span, has_accepted: Bool) -> Bool {
  counted = if has_accepted { @all.get(person_id) } else { @known.get(person_id) }
  counted is some(entries) and any it in entries { it.meeting_id == id and it.span.overlaps(span) }
}

spec fn Entry.is_among(self, meetings: [(Text, Meeting)], person_id: Str) -> Bool {
  any it in meetings {
    it.0 == @meeting_id and it.1.span() == @span and it.1.attendees.has(person_id)
  }
}
