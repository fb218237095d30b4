// A guest's own say in whether they're in a meeting, until it begins.
import calls { Seen }
import server/backend { Now, Tx, User }
import server/members { Members }
import ../share/refusals
import ../share/turnout { Reply, Turnout }
import ./decisions { Plan, Stage }
import ./losses { Reservation, Viewpoint }
import ./meeting { Meeting }
import ./notices
import ./poll { Poll }
import ./rivals { Loss, Rival, has_warning }
import ./state { State }

// What booking just this person for the meeting would do.
pub fn plan_to_join(
  db: State,
  user_id: Str,
  id: Str,
  asking: Poll,
  booked: Meeting,
  others: [Rival],
  now: Moment,
) -> Plan {
  proved require db.shows(user_id, id, asking) and now < booked.start
  proved require rivals.are_rivals_of(others, db.seen_by(user_id, now), asking, freed: none)
  claim is_true_plan(result, db.seen_by(user_id, now), id, asking, booked)

  reply = Reply { person_id: user_id, is_required: false, answer: :yes, is_suspended: false }
  alone = Turnout { span: booked.span(), replies: [reply] }
  spec taken = rivals.reservation_for(alone, freed: none)
  prove identical(taken, Reservation { span: booked.span(), people: [user_id], freed: none })
  if asking.starts.has(booked.start) and asking.minutes == booked.minutes {
    proof rivals.rivals_are_enough(
      others,
      db.seen_by(user_id, now),
      id,
      asking,
      booked.start,
      taken,
    )
  }

  decisions.plan_for(id, alone, freed: none, others, now)
}

export mutation join(user: User, edit db: State, edit tx: Tx, seen: Seen<Plan>) {
  claim if succeeds { db.has_settled(seen.value.poll_id, user.id, :yes) }
  claim if succeeds {
    any State.tell_stranded(after, earlier, _, _) returned _ {
      identical(after, db) and earlier.has_same_meetings_as(old db)
    }
  }

  id = seen.value.poll_id
  var changed = db.poll_for(user.id, id), booked = db.meeting_to_change(user.id, id, tx.now)
  check_can_join(db, tx.members, user.id, booked)
  others = db.rivals_for(user.id, [(id, changed)], tx.now)
  seen.check_unchanged(plan_to_join(db, user.id, id, changed, booked, others, tx.now))

  booked.add(user.id)
  changed.answer_for(booked, user.id, :yes)
  spec before = db
  notices.tell(edit db, edit tx, id, changed.organizer_id, :joined)
  db.put_poll(id, changed)
  db.save_booking(edit tx, id, booked, :joined)
  proof state.joining_keeps_valid(before, db, id, user.id)
}

fn check_can_join(db: State, accounts: Members, user_id: Str, booked: Meeting) {
  claim succeeds
    == (not booked.attendees.has(user_id)
      and db.is_free(user_id, booked.span())
      and accounts.get(user_id)?.disabled != true)

  if booked.attendees.has(user_id) {
    fail calls.invalid("You're already booked for this meeting.")
  }

  if db.is_booked_during(user_id, booked.span()) {
    fail calls.invalid("You can't join, since you have another meeting at that time.")
  }

  decisions.check_none_is_disabled(db, accounts, [user_id])
}

// This is apart from dropping out, so that a screen that's behind can't undo someone's joining.
export mutation decline(user: User, edit db: State, now: Now, seen: Seen<Stage>) {
  claim if succeeds { db.has_settled(seen.value.poll_id, user.id, :no) }

  id = seen.value.poll_id
  var changed = db.poll_for(user.id, id)
  booked = db.meeting_to_change(user.id, id, now)
  seen.check_unchanged(decisions.stage_of(db, user.id, id))
  if booked.attendees.has(user.id) {
    fail calls.invalid("You're already booked for this meeting.")
  }

  changed.answer_for(booked, user.id, :no)
  db.put_poll(id, changed)
}

// Someone who can't make one time mustn't drop out of another that the meeting has by now.
export mutation drop_out(user: User, edit db: State, edit tx: Tx, seen: Seen<Stage>) {
  claim if succeeds { db.has_settled(seen.value.poll_id, user.id, :no) }

  id = seen.value.poll_id
  var changed = db.poll_for(user.id, id), booked = db.meeting_to_change(user.id, id, tx.now)
  seen.check_unchanged(decisions.stage_of(db, user.id, id))
  if not booked.attendees.has(user.id) { fail calls.invalid("You aren't booked for this meeting.") }
  if changed.guests[user.id].is_required {
    fail calls.invalid(refusals.cannot_drop_out(is_organizer: changed.organizer_id == user.id))
  }

  booked.free(user.id)
  changed.answer_for(booked, user.id, :no)
  notices.tell(edit db, edit tx, id, changed.organizer_id, :dropped_out)
  db.put_poll(id, changed)
  db.put_meeting(id, booked)
  db.drop_stranding_mail_outdated_by_freeing(edit tx, [user.id])
}

// ## For proofs

// Whether this warns of just what booking the reader alone would cost, as losses.stet defines it.
pub spec fn is_true_plan(
  plan: Plan,
  seen: Viewpoint,
  id: Str,
  asking: Poll,
  booked: Meeting,
) -> Bool {
  taken = Reservation { span: booked.span(), people: [seen.reader_id], freed: none }
  has_right_warnings = every loss: Loss {
    every named: Text? {
      has_warning(plan.warnings, loss, named) == seen.should_warn(id, taken, loss, named)
    }
  }

  // The condition holds of every saved meeting.
  plan.start == booked.start
    and if asking.starts.has(booked.start) and asking.minutes == booked.minutes {
      has_right_warnings
    }
}
