// Open polls that compete for the same people, and what booking a time would cost them.
part proofs/rivals

import ../share/schedule { Answer, Span }
import ../share/turnout { Turnout }
import ./losses { Reservation, Viewpoint }
import ./poll { Poll }

pub type Loss =
  | last_workable_time
  | last_agreed_time  // It would have other times left, but those still wait for answers.

pub data PollLink { id: Text, subject: Text }

// `poll` is none for polls that the reader isn't part of.
pub data Warning { loss: Loss, poll: PollLink? }

// One of a rival's times that's still to come. `busy` has the guests whom the reader may count as
// booked, each with the ids of the meetings that book them.
pub data RivalTime { start: Moment, busy: Map<Text, List<Text>> }

// `blank` stands in for an answer that hasn't been given. Here and below, `freed` is the id of a
// meeting that's taken to have left its time, as it does by moving.
fn RivalTime.suits(self, other: Poll, person_id: Str, blank: Answer, freed: Text?) -> Bool {
  (other.answer_of(person_id, @start) else blank) != :no and not @is_busy(person_id, freed)
}

fn RivalTime.is_busy(self, person_id: Str, freed: Text?) -> Bool {
  @busy.get(person_id) is some(ids) and ids.any(it => it != freed)
}

fn RivalTime.is_option(self, other: Poll, blank: Answer, freed: Text?) -> Bool {
  other.guests.all((id, guest) => not guest.is_required or @suits(other, id, blank, freed))
    and other.guests.any((id, _) => @suits(other, id, blank, freed))
}

// The times that a rival could close on, whom it needs, and everyone who could come to any of them.
data Options { spans: List<Span>, required: List<Text>, people: List<Text> }

fn Options.new(other: Poll, times: [RivalTime], blank: Answer, freed: Text?) -> Options {
  claim result.sums_up(other, times, blank, freed)

  left = times.filter(time => time.is_option(other, blank, freed))
  Options {
    spans: left.map(time => other.span(time.start)),
    required: other.required_people(),
    people: other.guests.keys().filter(id => left.any(time => time.suits(other, id, blank, freed))),
  }
}

// A time is lost with anyone who is required, or with all who could come. A long meeting can take
// several at once.
fn Options.are_lost(self, hours: Span, attendees: Set<Text>) -> Bool {
  @spans.all(it => it.overlaps(hours))
    and (@required.any(id => attendees.has(id)) or @people.all(id => attendees.has(id)))
}

data Prospects { workable: Options, agreed: Options }

fn Prospects.new(other: Poll, times: [RivalTime], freed: Text?) -> Prospects {
  Prospects {
    workable: Options(other, times, blank: :yes, freed),
    agreed: Options(other, times, blank: :no, freed),
  }
}

// The fields are private, since the reader may not be allowed to know who a rival needs, or when.
pub type Rival {
  id: Text,
  link: PollLink?,
  as_is: Prospects,
  without: Map<Text, Prospects>,  // by the id of each meeting that might move
}

pub fn Rival.new(
  id: Str,
  take link: PollLink?,
  other: Poll,
  times: [RivalTime],
  movable: [Text],
) -> Rival {
  claim result.id == id and result.link == link and result.sums_up(other, times, freed: none)
  claim every freed in movable { result.sums_up(other, times, freed) }

  Rival {
    id,
    link,
    as_is: Prospects(other, times, freed: none),
    without: Map.of(movable, freed => (freed, Prospects(other, times, freed))),
  }
}

// A poll that has no time now has nothing to lose, even if a move would free one and take it again.
fn Rival.loss(self, hours: Span, attendees: Set<Text>, freed: Text?) -> Loss? {
  left = if freed is some(id) { @without[id] } else { @as_is }
  if not @as_is.workable.spans.is_empty() and left.workable.are_lost(hours, attendees) {
    return :last_workable_time
  }

  if not @as_is.agreed.spans.is_empty() and left.agreed.are_lost(hours, attendees) {
    return :last_agreed_time
  }

  none
}

// What booking a time of the poll `id` would cost the others. The worst come first. Hidden polls
// share one warning for each loss, so they can't be counted.
pub fn warnings(rivals: [Rival], id: Str, booking: Turnout, freed: Text?) -> List<Warning> {
  claim every loss: Loss {
    every named: Text? {
      has_warning(result, loss, named)
        == has_loser(rivals, id, reservation_for(booking, freed), loss, named)
    }
  }

  claim every i in 0..result.size {
    every j in 0..i { result[i] != result[j] }
  }

  attendees = Set.of(booking.attendees())
  var found = List<Warning>()
  for rival in rivals {
    if rival.id == id { continue }
    warning = Warning {
      loss: rival.loss(booking.span, attendees, freed) else continue,
      poll: rival.link,
    }

    if not found.has(warning) { found.push(warning) }
  }

  found.sorted_by(it => (Int(it.loss), it.poll is none))
}

// ## For proofs

pub spec fn reservation_for(booking: Turnout, freed: Text?) -> Reservation {
  Reservation { span: booking.span, people: booking.attendees(), freed }
}

pub spec fn has_warning(given: [Warning], loss: Loss, named: Text?) -> Bool {
  any warning in given { warning.loss == loss and warning.poll?.id == named }
}

pub spec fn has_loser(
  rivals: [Rival],
  id: Str,
  taken: Reservation,
  loss: Loss,
  named: Text?,
) -> Bool {
  any rival in rivals {
    rival.id != id and rival.loss_from(taken) == loss and rival.link?.id == named
  }
}

// Whether this is named, and would lose, just as losses.stet says of the poll `id`.
pub spec fn Rival.stands_for(self, seen: Viewpoint, id: Text, freed: Text?) -> Bool {
  opaque

  @id == id and @link?.id == seen.name_for(id) and every taken: Reservation {
    if taken.freed == freed { @loss_from(taken) == seen.loss_to(id, taken) }
  }
}

pub spec fn are_rivals_of(rivals: [Rival], seen: Viewpoint, asking: Poll, freed: Text?) -> Bool {
  all_are_real = every rival in rivals {
    any id: Text { rival.stands_for(seen, id, freed) }
  }

  none_is_missing = every id: Text {
    if seen.db.competes(asking, id) {
      any rival in rivals { rival.stands_for(seen, id, freed) }
    }
  }

  all_are_real and none_is_missing
}
