// Sentences about a poll's people and times.
import locale
import ../../share/refusals
import ../../share/turnout { Reply }
import ../../src/agenda { Commitment }
import ../../src/poll_page { PollPage }
import ../../src/ranking { Candidate }

// A longer list is cut short, since the table of answers has everyone.
const most_names = 4

// As in "you, Bo, and Cy".
pub fn names(poll: PollPage, ids: [Text]) -> Text {
  var found = poll.guests.filter(it => it.id != poll.my_id and ids.has(it.id)).map(it => it.name)
  if ids.has(poll.my_id) { found.insert(0, "you") }
  if found.size > most_names {
    others = found.size - (most_names - 1)
    found.truncate(most_names - 1)
    found.push("{others} others")
  }

  locale.list(found)
}

// As in “Budget” and “Hiring”, or none if there aren't any.
pub fn subjects(commitments: [Commitment]) -> Text? {
  if commitments.is_empty() { return none }
  locale.list(Map.of(commitments, it => (it.poll_id, "“{it.subject}”")).values())
}

// As in "3 of 4 can come, 1 only if necessary".
pub fn tally(time: Candidate) -> Text {
  coming = time.turnout.replies.filter(it => it.can_come())
  reluctant = coming.count(it => it.answer == :if_necessary)
  total = "{coming.size} of {time.turnout.replies.size} can come"
  if reluctant == 0 { total } else { "{total}, {reluctant} only if necessary" }
}

// What keeps the poll from closing on this time, if anything does.
pub fn obstacle(poll: PollPage, time: Candidate) -> Text? {
  match time.verdict {
    :agreed => none
    :passed => "This time has passed"
    :waiting =>
      "Waiting for {required_names(poll, time, it => it.answer is none) else "someone to accept"}"
    :ruled_out => "Ruled out: {reason_ruled_out(poll, time)}"
  }
}

// Why the organizer would be refused this time even though it's agreed, if they would.
pub fn refusal(poll: PollPage, time: Candidate) -> Text? {
  if time.verdict != :agreed { return none }
  leaver = try poll.guests.first_where(it => it.is_disabled and time.plan.attendees.has(it.id))
  refusals.would_book_disabled(leaver.name)
}

fn reason_ruled_out(poll: PollPage, time: Candidate) -> Text {
  var reasons = List<Text>()
  if required_names(poll, time, it => it.answer == :no) is some(who) {
    reasons.push("{who} said no")
  }

  if required_names(poll, time, it => it.is_suspended) is some(who) {
    reasons.push("{who} got booked elsewhere")
  }

  if reasons.is_empty() { "nobody can come" } else { reasons.join("; ") }
}

fn required_names(poll: PollPage, time: Candidate, is_meant: fn(Reply) -> Bool) -> Text? {
  ids = time.turnout.replies.filter(it => it.is_required and is_meant(it)).map(it => it.person_id)
  if ids.is_empty() { none } else { names(poll, ids) }
}
