// Open polls that compete for the same people, and what booking a time would cost them.
import ../share/schedule { Answer, Span }
import ../share/turnout { Turnout }
import ./poll { Poll }

pub type Loss =
  | last_workable_time
  | last_agreed_time  // It would have other times left, but those still wait for answers.

pub data PollLink { id: Text, subject: Text }

// `poll` is none for polls that the reader isn't part of.
pub data Warning { loss: Loss, poll: PollLink? }

// One of a rival's times that's still to come, and the people whom the reader may count as booked.
pub data RivalTime { start: Moment, busy: List<Text> }

// `blank` stands in for an answer that hasn't been given.
fn RivalTime.suits(self, other: Poll, person_id: Str, blank: Answer) -> Bool {
  (other.answer_of(person_id, @start) else blank) != :no and not @busy.has(person_id)
}

// The times that a rival could close on, and everyone who could come to any of them.
data Options { spans: List<Span>, people: List<Text> }

fn Options.new(other: Poll, times: [RivalTime], blank: Answer) -> Options {
  guests = other.guests.keys()
  left = times.filter(time => {
    other.guests.all((id, guest) => not guest.is_required or time.suits(other, id, blank))
      and guests.any(id => time.suits(other, id, blank))
  })

  Options {
    spans: left.map(time => other.span(time.start)),
    people: guests.filter(id => left.any(time => time.suits(other, id, blank))),
  }
}

// The fields are private, since the reader may not be allowed to know who a rival needs, or when.
pub type Rival { link: PollLink?, required: List<Text>, workable: Options, agreed: Options }

pub fn Rival.new(take link: PollLink?, other: Poll, times: [RivalTime]) -> Rival {
  Rival {
    link,
    required: other.required_people(),
    workable: Options(other, times, blank: :yes),
    agreed: Options(other, times, blank: :no),
  }
}

fn Rival.loss(self, booked: Span, attendees: Set<Text>) -> Loss? {
  if @loses_all(@workable, booked, attendees) { return :last_workable_time }
  if @loses_all(@agreed, booked, attendees) { return :last_agreed_time }
  none
}

// A time is lost with anyone who is required, or with all who could come. A long meeting can take
// several at once. A poll that has none left has nothing to lose.
fn Rival.loses_all(self, options: Options, booked: Span, attendees: Set<Text>) -> Bool {
  not options.spans.is_empty()
    and options.spans.all(it => it.overlaps(booked))
    and (@required.any(id => attendees.has(id)) or options.people.all(id => attendees.has(id)))
}

// The worst come first. Hidden polls share one warning for each loss, so they can't be counted.
pub fn warnings(rivals: [Rival], booking: Turnout) -> List<Warning> {
  attendees = Set.of(booking.attendees())
  var found = List<Warning>()
  for rival in rivals {
    warning = Warning { loss: rival.loss(booking.span, attendees) else continue, poll: rival.link }
    if not found.has(warning) { found.push(warning) }
  }

  found.sorted_by(it => (Int(it.loss), it.poll is none))
}
