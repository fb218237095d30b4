// Canceling a meeting or an open poll, and then reopening or deleting it.
import calls { Seen }
import server/backend { Tx, User }
import ./decisions { Stage }
import ./notices
import ./poll { Poll }
import ./polls
import ./state { State }

export mutation cancel(user: User, edit db: State, edit tx: Tx, seen: Seen<Stage>) {
  claim if succeeds {
    (old db).may_cancel(old tx.members, user.id, seen.value.poll_id, tx.now)
  }

  // Nobody who may cancel is refused, unless their screen is behind.
  claim if fails and (old db).may_cancel(old tx.members, user.id, seen.value.poll_id, tx.now) {
    Seen.check_unchanged failed
  }

  claim if succeeds { db.has_canceled_just(old db, seen.value.poll_id) }

  id = seen.value.poll_id
  saved = db.poll_to_cancel(tx.members, user.id, id)
  if saved.status == :canceled { fail calls.invalid("This has already been canceled.") }
  seen.check_unchanged(decisions.stage_of(db, user.id, id))
  booked = db.meeting_for(user.id, id)
  if booked?.is_over(tx.now) == true { fail calls.invalid("This meeting has already taken place.") }

  db.cancel(id)
  notices.tell_guests_of_freeing(edit db, edit tx, id, saved, :canceled, freed: booked)
  db.drop_stranding_mail_if_outdated(edit tx, id)
  if booked is some(was) {
    db.drop_stranding_mail_outdated_by_freeing(edit tx, was.attendees)
  }
}

// The poll still has everyone's answers.
export mutation reopen(user: User, edit db: State, edit tx: Tx, id: Text) {
  var reopened = canceled_poll(db, user, id)
  polls.check_can_open_another(db, user, tx.now)
  reopened.status = :open
  reopened.canceled_start = none
  notices.tell_guests(edit db, edit tx, id, reopened, :reopened)
  db.put_poll(id, reopened)
}

export mutation delete(user: User, edit db: State, id: Text) {
  _ = canceled_poll(db, user, id)
  db.remove_poll(id)
}

fn canceled_poll(db: State, user: User, id: Str) -> Poll {
  saved = db.organized_poll(user.id, id)
  if saved.status != :canceled {
    fail calls.invalid("Only a canceled poll can be reopened or deleted.")
  }

  saved
}
