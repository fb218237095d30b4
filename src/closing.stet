// Closing a poll, which books its meeting.
import calls { Seen }
import server/backend { Tx, User }
import ./decisions { Plan }
import ./meeting { Meeting }
import ./notices
import ./state { State }

export mutation close(user: User, edit db: State, edit tx: Tx, seen: Seen<Plan>) {
  claim if succeeds {
    db.has_booked_all_who_could_come(old db, seen.value.poll_id, seen.value.start)
  }

  claim if succeeds {
    any State.tell_stranded(after, earlier, _, _) returned _ {
      identical(after, db) and earlier.has_same_meetings_as(old db)
    }
  }

  Plan { poll_id: id, start, .. } = seen.value
  closing = db.organized_poll(user.id, id)
  plan = decisions.plan_to_book(db, tx.members, user.id, id, closing, booked: none, start, tx.now)
  seen.check_unchanged(plan)
  notices.tell_guests(edit db, edit tx, id, closing, :booked)
  booked = Meeting { start, minutes: closing.minutes, attendees: plan.attendees }
  db.save_booking(edit tx, id, booked, :booked)
}
