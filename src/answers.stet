// Answering a poll.
import server/backend { Now, Tx, User }
import ../share/schedule { Answer }
import ./state { State }

pub data TimeId { poll_id: Text, start: Moment }

export mutation set(user: User, edit db: State, edit tx: Tx, time: TimeId, answer: Answer) {
  var answered = db.poll_for(user.id, time.poll_id)
  answered.answer(user.id, time.start, answer, db.meeting_for(user.id, time.poll_id), tx.now)
  db.put_poll(time.poll_id, answered)
  db.drop_stranding_mail_if_outdated(edit tx, time.poll_id)
}

// Says no to those of `starts` that still need an answer. The page names the times that it showed,
// so one that has been added since isn't refused unseen.
export mutation decline_rest(user: User, edit db: State, now: Now, id: Text, starts: List<Moment>) {
  var answered = db.poll_for(user.id, id)
  booked = db.meeting_for(user.id, id)
  answered.check_is_asking(booked, now)
  spec saved = answered
  for start in starts {
    invariant answered.differs_only_in_answers_of(user.id, saved)
    invariant if booked is some(meeting) {
      answered.answer_of(user.id, meeting.start) == saved.answer_of(user.id, meeting.start)
    }

    if start != booked?.start and answered.awaits(user.id, start, now) {
      answered.answer(user.id, start, :no, booked, now)
    }
  }

  db.put_poll(id, answered)
}
