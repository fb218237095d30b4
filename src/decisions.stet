// What someone is shown before they decide about a poll. Their call sends it back, and is refused
// if it has changed since.
import calls
import server/members { Members }
import ../share/refusals
import ../share/status { Status }
import ../share/turnout { Turnout }
import ./account
import ./meeting { Meeting }
import ./poll { Poll }
import ./rivals { Rival, Warning }
import ./state { State, is_disabled }

// How far a poll has got. Someone who meant to call off a poll mustn't cancel a meeting that has
// been booked since, as from their other device.
pub data Stage { poll_id: Text, status: Status, booked_start: Moment? }

pub fn stage_of(db: State, user_id: Str, poll_id: Str) -> Stage {
  status = db.poll_for(user_id, poll_id).status
  Stage { poll_id, status, booked_start: db.meeting_for(user_id, poll_id)?.start }
}

// What closing on one time would do, or moving to it, or joining. Whoever decides sends back the
// one that they saw, so they can't miss a new warning, or that someone has dropped out.
pub data Plan { poll_id: Text, start: Moment, attendees: List<Text>, warnings: List<Warning> }

pub fn plan_for(
  poll_id: Str,
  expected: Turnout,
  freed: Text?,
  others: [Rival],
  now: Moment,
) -> Plan {
  Plan {
    poll_id,
    start: expected.span.start,
    attendees: expected.attendees(),
    warnings: if expected.verdict(now).is_workable {
      rivals.warnings(others, poll_id, expected, freed)
    } else {
      []
    },
  }
}

// Fails, and says why, if the poll can't close on this time, or if `booked`, its meeting, can't
// move there.
pub fn plan_to_book(
  db: State,
  accounts: Members,
  user_id: Str,
  id: Str,
  closing: Poll,
  booked: Meeting?,
  start: Moment,
  now: Moment,
) -> Plan {
  proved require db.shows(user_id, id, closing)
  spec is_asking = closing.status == :open
    or (closing.status == :closed and booked is some(was) and was.has_search and now < was.start)
  spec is_offered =
    is_asking and closing.starts.has(start) and start != booked?.start and now < start
  spec are_all_enabled = every person_id: Text {
    if db.could_come(id, closing, person_id, start, blank: :no) {
      accounts.get(person_id)?.disabled != true
    }
  }

  claim succeeds
    == (is_offered and db.could_close(id, closing, start, blank: :no) and are_all_enabled)
  claim if succeeds {
    every person_id: Text {
      result.attendees.has(person_id) == db.could_come(id, closing, person_id, start, blank: :no)
    }
  }

  claim if succeeds {
    db.are_free(result.attendees, closing.span(start), apart_from: id)
  }

  closing.check_offers(start, booked, now)
  expected = db.turnout_for(user_id, id, closing, start)
  prove every person_id: Text {
    expected.attendees().has(person_id) == db.could_come(id, closing, person_id, start, blank: :no)
  }

  check_required_can_come(db, expected)
  if expected.attendees().is_empty() { fail calls.invalid("Nobody can come at that time.") }
  prove db.could_close(id, closing, start, blank: :no)
  check_none_is_disabled(db, accounts, expected.attendees())
  plan_for(
    id,
    expected,
    closing.freed_by_booking(id),
    db.rivals_for(user_id, [(id, closing)], now),
    now,
  )
}

fn check_required_can_come(db: State, expected: Turnout) {
  missing = expected.replies.first_where(it => it.is_required and not it.can_come()) else return
  reason = match missing.answer {
    none => "hasn't answered for that time"
    some(:no) => "said no to that time"
    some(:yes | :if_necessary) => "is now booked at that time"
  }

  fail calls.invalid("{account.name_of(db, missing.person_id)} is required, and {reason}.")
}

pub fn check_none_is_disabled(db: State, accounts: Members, attendees: [Text]) {
  claim succeeds == every id in attendees { not is_disabled(accounts, id) }

  leaver_id = attendees.first_where(it => is_disabled(accounts, it)) else return
  fail calls.invalid(refusals.would_book_disabled(account.name_of(db, leaver_id)))
}
