// Searching for a new time for a meeting, which stands meanwhile.
import calls { Seen }
import server/backend { Now, Tx, User }
import ./canceling { Stage }
import ./notices
import ./polls
import ./state { State }

export mutation start_search(user: User, edit db: State, edit tx: Tx, id: Text) {
  saved = db.organized_poll(user.id, id)
  var booked = db.meeting_to_change(user.id, id, tx.now)
  if booked.has_search { fail calls.invalid("You're already looking for a new time.") }
  polls.check_can_open_another(db, user, tx.now)

  booked.has_search = true
  db.put_meeting(id, booked)
  notices.tell_guests(edit db, edit tx, id, saved, :searching)
}

// The poll still has the answers that were given in the search.
export mutation keep_time(user: User, edit db: State, now: Now, seen: Seen<Stage>) {
  id = seen.value.poll_id
  _ = db.organized_poll(user.id, id)
  var booked = db.meeting_to_change(user.id, id, now)
  seen.check_unchanged(canceling.stage_of(db, user.id, id))
  booked.check_has_search()

  booked.has_search = false
  db.put_meeting(id, booked)
}
