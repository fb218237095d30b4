// Changing a poll's details, times and guests after it has been sent. Each mutation makes one small
// change, so that a screen that's out of date can't undo another.
import calls { Edit }
import server/backend { Now, Tx, User }
import ./meeting { Meeting }
import ./notices { News }
import ./poll { Poll }
import ./polls { Invitee }
import ./state { State }
import ./topic { Details }

export mutation update_details(
  user: User,
  edit db: State,
  edit tx: Tx,
  id: Text,
  change: Edit<Details>,
) -> Details {
  _ = db.organized_poll(user.id, id)
  was = db.topic_for(user.id, id).details()
  details = change.over(was)
  db.put_topic(id, details.topic())
  if details != was and db.meeting_for(user.id, id) is some(booked) and not booked.is_over(tx.now) {
    for person_id in booked.attendees {
      notices.tell(edit db, edit tx, id, person_id, :new_details)
    }
  }

  details
}

export mutation add_time(user: User, edit db: State, edit tx: Tx, id: Text, start: Moment) {
  change_times(edit db, user, id, tx.now, it => it.propose(start, tx.now))
  db.drop_stranding_mail_if_outdated(edit tx, id)

  // Anyone who already had a time to answer has been told.
  (changed, booked) = (db.poll_for(user.id, id), db.meeting_for(user.id, id))
  for person_id, _ in changed.guests {
    if changed.times_awaiting(person_id, booked, tx.now) == 1 {
      notices.tell(edit db, edit tx, id, person_id, :more_times)
    }
  }
}

export mutation remove_time(user: User, edit db: State, now: Now, id: Text, start: Moment) {
  booked = db.meeting_for(user.id, id)
  change_times(edit db, user, id, now, it => it.withdraw(start, booked))
}

export mutation invite(user: User, edit db: State, edit tx: Tx, id: Text, invitee: Invitee) {
  Invitee { user_id: person_id, is_required } = invitee
  var changed = db.organized_poll(user.id, id)
  booked = check_guests_can_change(db, user, id, changed, tx.now)
  changed.invite(person_id, is_required)
  if is_required and booked is not none {
    fail calls.invalid("The meeting is already booked, so a new guest has to be optional.")
  }

  polls.check_can_be_invited(tx, person_id)
  news: News = if booked is none { :invited } else { :invited_late }
  notices.tell(edit db, edit tx, id, person_id, news)
  save_guests(edit db, edit tx, id, changed)
}

export mutation set_required(user: User, edit db: State, edit tx: Tx, id: Text, invitee: Invitee) {
  Invitee { user_id: person_id, is_required } = invitee
  var changed = db.organized_poll(user.id, id)
  booked = check_guests_can_change(db, user, id, changed, tx.now)
  changed.set_required(person_id, is_required)
  if is_required and booked?.attendees.has(person_id) == false {
    fail calls.invalid("Only someone who is booked for the meeting can be made required.")
  }

  save_guests(edit db, edit tx, id, changed)
}

export mutation remove_guest(user: User, edit db: State, edit tx: Tx, id: Text, person_id: Text) {
  var changed = db.organized_poll(user.id, id)
  var booked = check_guests_can_change(db, user, id, changed, tx.now)
  changed.remove_guest(person_id)
  if edit booked is some(meeting) and meeting.attendees.has(person_id) {
    meeting.free(person_id)
    notices.tell_of_lost_booking(edit tx, id, person_id, :removed, meeting.start)
    db.put_meeting(id, meeting)
    db.drop_stranding_mail_outdated_by_freeing(edit tx, [person_id])
  }

  save_guests(edit db, edit tx, id, changed)
}

// Returns the poll's meeting, if it has one.
fn check_guests_can_change(db: State, user: User, id: Str, saved: Poll, now: Moment) -> Meeting? {
  saved.check_is_not_canceled()
  if saved.status == :closed { db.meeting_to_change(user.id, id, now) } else { none }
}

fn save_guests(edit db: State, edit tx: Tx, id: Str, take changed: Poll) {
  db.put_poll(id, changed)
  db.drop_stranding_mail_if_outdated(edit tx, id)
}

fn change_times(
  edit db: State,
  user: User,
  id: Str,
  now: Moment,
  change: fn(edit Poll) fails calls.CallError,
) {
  var changed = db.organized_poll(user.id, id)
  changed.check_is_asking(db.meeting_for(user.id, id), now)
  change(edit changed)
  db.put_poll(id, changed)
}
