// Closing a poll, which books its meeting.
import calls { Seen }
import server/backend { Tx, User }
import ../share/turnout { Turnout }
import ./account
import ./meeting { Meeting }
import ./notices
import ./rivals { Rival, Warning }
import ./state { State }

// What closing on one time would do. The organizer sends back the one that they saw, so they can't
// miss a new warning, or that someone has dropped out.
pub data Plan { poll_id: Text, start: Moment, attendees: List<Text>, warnings: List<Warning> }

pub fn plan_for(poll_id: Str, expected: Turnout, others: [Rival], now: Moment) -> Plan {
  Plan {
    poll_id,
    start: expected.span.start,
    attendees: expected.attendees(),
    warnings: if expected.verdict(now).is_workable {
      rivals.warnings(others, expected)
    } else {
      []
    },
  }
}

export mutation close(user: User, edit db: State, edit tx: Tx, seen: Seen<Plan>) {
  Plan { poll_id: id, start, .. } = seen.value
  closing = db.organized_poll(user.id, id)
  closing.check_offers(start, tx.now)
  expected = db.turnout(closing, start)
  check_required_can_come(db, expected)
  if expected.attendees().is_empty() { fail calls.invalid("Nobody can come at that time.") }

  plan = plan_for(id, expected, db.rivals_for(user.id, id, closing, tx.now), tx.now)
  seen.check_unchanged(plan)
  db.book(id, Meeting { start, minutes: closing.minutes, attendees: plan.attendees })
  notices.tell_guests(edit tx, id, closing, :booked)
}

fn check_required_can_come(db: State, expected: Turnout) {
  missing = expected.replies.first_where(it => it.is_required and not it.can_come()) else return
  reason = match missing.answer {
    none => "hasn't answered for that time"
    some(:no) => "said no to that time"
    some(:yes | :if_necessary) => "is now booked at that time"
  }

  fail calls.invalid("{account.name_of(db, missing.person_id)} is required, and {reason}.")
}
