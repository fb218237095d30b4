// Searching for a new time for a meeting, which stands meanwhile, and moving it there.
import calls { Seen }
import server/backend { Now, Tx, User }
import ./decisions { Plan, Stage }
import ./meeting { Meeting }
import ./notices
import ./polls
import ./state { State }

export mutation start_search(user: User, edit db: State, edit tx: Tx, id: Text) {
  saved = db.organized_poll(user.id, id)
  var booked = db.meeting_to_change(user.id, id, tx.now)
  if booked.has_search { fail calls.invalid("You're already looking for a new time.") }
  polls.check_can_open_another(db, user, tx.now)

  booked.has_search = true
  db.put_meeting(id, booked)
  notices.tell_guests(edit db, edit tx, id, saved, :searching)
}

// The poll still has the answers that were given in the search.
export mutation keep_time(user: User, edit db: State, now: Now, seen: Seen<Stage>) {
  id = seen.value.poll_id
  _ = db.organized_poll(user.id, id)
  var booked = db.meeting_to_change(user.id, id, now)
  seen.check_unchanged(decisions.stage_of(db, user.id, id))
  booked.check_has_search()

  booked.has_search = false
  db.put_meeting(id, booked)
}

export mutation move(user: User, edit db: State, edit tx: Tx, seen: Seen<Plan>) {
  claim if succeeds {
    db.has_booked_all_who_could_come(old db, seen.value.poll_id, seen.value.start)
  }

  claim if succeeds {
    any State.tell_stranded(after, earlier, _, _) returned _ {
      identical(after, db) and earlier.has_same_meetings_as(old db)
    }
  }

  Plan { poll_id: id, start, .. } = seen.value
  saved = db.organized_poll(user.id, id)
  was = db.meeting_to_change(user.id, id, tx.now)
  was.check_has_search()
  plan = decisions.plan_to_book(db, tx.members, user.id, id, saved, was, start, tx.now)
  seen.check_unchanged(plan)
  notices.tell_guests_of_freeing(edit db, edit tx, id, saved, :moved, freed: was)
  moved = Meeting { start, minutes: saved.minutes, attendees: plan.attendees }
  db.save_booking(edit tx, id, moved, :moved)
  db.drop_stranding_mail_outdated_by_freeing(edit tx, was.attendees)
}
