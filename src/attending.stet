// A guest's own say in whether they're in a meeting, until it begins.
import calls { Seen }
import server/backend { Tx, User }
import ../share/refusals
import ./canceling { Stage }
import ./notices
import ./state { State }

// Someone who can't make one time mustn't drop out of another that the meeting has by now.
export mutation drop_out(user: User, edit db: State, edit tx: Tx, seen: Seen<Stage>) {
  id = seen.value.poll_id
  var changed = db.poll_for(user.id, id), booked = db.meeting_to_change(user.id, id, tx.now)
  seen.check_unchanged(canceling.stage_of(db, user.id, id))
  if not booked.attendees.has(user.id) { fail calls.invalid("You aren't booked for this meeting.") }
  if changed.guests[user.id].is_required {
    fail calls.invalid(refusals.cannot_drop_out(is_organizer: changed.organizer_id == user.id))
  }

  booked.free(user.id)
  changed.guests[user.id].answers[booked.start] = :no
  notices.tell(edit db, edit tx, id, changed.organizer_id, :dropped_out)
  db.put_poll(id, changed)
  db.put_meeting(id, booked)
}
