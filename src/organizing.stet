// Changing a poll once it has begun. Each mutation makes one small change, so that a screen that's
// out of date can't undo another.
import calls { Edit }
import server/backend { Tx, User }
import ./notices
import ./poll { Poll }
import ./polls { Invitee }
import ./state { State }
import ./topic { Details }

export mutation update_details(
  user: User,
  edit db: State,
  edit tx: Tx,
  id: Text,
  change: Edit<Details>,
) -> Details {
  _ = db.organized_poll(user.id, id)
  was = db.topic_for(user.id, id).details()
  details = change.over(was)
  db.put_topic(id, details.topic())
  if details != was and db.meeting_for(user.id, id) is some(booked) and not booked.is_over(tx.now) {
    for person_id in booked.attendees {
      notices.tell(edit db, edit tx, id, person_id, :new_details)
    }
  }

  details
}

export mutation add_time(user: User, edit db: State, edit tx: Tx, id: Text, start: Moment) {
  change_poll(edit db, user, id, it => it.propose(start, tx.now))

  // Anyone who already had a time to answer has been told.
  changed = db.poll_for(user.id, id)
  for person_id, _ in changed.guests {
    if changed.times_awaiting(person_id, tx.now) == 1 {
      notices.tell(edit db, edit tx, id, person_id, :more_times)
    }
  }
}

export mutation remove_time(user: User, edit db: State, id: Text, start: Moment) {
  change_poll(edit db, user, id, it => it.withdraw(start))
}

export mutation invite(user: User, edit db: State, edit tx: Tx, id: Text, invitee: Invitee) {
  change_poll(edit db, user, id, it => it.invite(invitee.user_id, invitee.is_required))
  polls.check_can_be_invited(tx, invitee.user_id)
  notices.tell(edit db, edit tx, id, invitee.user_id, :invited)
}

export mutation set_required(user: User, edit db: State, id: Text, invitee: Invitee) {
  change_poll(edit db, user, id, it => it.set_required(invitee.user_id, invitee.is_required))
}

export mutation remove_guest(user: User, edit db: State, id: Text, person_id: Text) {
  change_poll(edit db, user, id, it => it.remove_guest(person_id))
}

fn change_poll(edit db: State, user: User, id: Str, change: fn(edit Poll) fails calls.CallError) {
  var changed = db.organized_poll(user.id, id)
  changed.check_is_open()
  change(edit changed)
  db.put_poll(id, changed)
}
