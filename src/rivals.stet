// Open polls that compete for the same people, and what booking a time would cost them.
import ../share/schedule { Span }
import ../share/turnout { Turnout }

pub type Loss =
  | last_workable_time
  | last_agreed_time  // It would have other times left, but those still wait for answers.

pub data PollLink { id: Text, subject: Text }

// `poll` is none for polls that the reader isn't part of.
pub data Warning { loss: Loss, poll: PollLink? }

// The fields are private, since the reader may not be allowed to know who a rival needs, or when.
pub type Rival { link: PollLink?, required: Set<Text>, workable: List<Span>, agreed: List<Span> }

pub fn Rival.new(take link: PollLink?, required: [Text], times: [Turnout], now: Moment) -> Rival {
  Rival {
    link,
    required: Set.of(required),
    workable: times.filter(it => it.verdict(now).is_workable).map(it => it.span),
    agreed: times.filter(it => it.verdict(now) == :agreed).map(it => it.span),
  }
}

fn Rival.loss(self, booked: Span, attendees: [Text]) -> Loss? {
  if not attendees.any(id => @required.has(id)) { return none }
  if takes_all(booked, @workable) { return :last_workable_time }
  if takes_all(booked, @agreed) { return :last_agreed_time }
  none
}

// A long meeting can take several times at once. A poll that has none left has nothing to lose.
fn takes_all(booked: Span, times: [Span]) -> Bool {
  not times.is_empty() and times.all(it => it.overlaps(booked))
}

// The worst come first. Hidden polls share one warning for each loss, so they can't be counted.
pub fn warnings(rivals: [Rival], booking: Turnout) -> List<Warning> {
  attendees = booking.attendees()
  var found = List<Warning>()
  for rival in rivals {
    warning = Warning { loss: rival.loss(booking.span, attendees) else continue, poll: rival.link }
    if not found.has(warning) { found.push(warning) }
  }

  found.sorted_by(it => (Int(it.loss), it.poll is none))
}
