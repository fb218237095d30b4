// The polls that the first screen no longer lists.
import fields
import server/backend { Now, User }
import ../share/status { Status }
import ./account
import ./overview
import ./poll { Poll }
import ./state { State }

pub type Outcome = held | booked_without_you | canceled | lapsed

// `date` is the meeting's, even if it was canceled, or else that of the poll's last time.
pub data ArchivedPoll { id: Text, subject: Text, organizer: Text, outcome: Outcome, date: Moment }

pub ArchivedPoll is fields.Fields

export query list(user: User, db: State, now: Now) -> List<ArchivedPoll> {
  claim succeeds and every listed in result { db.is_part_of(user.id, listed.id) }
  claim succeeds and every listed in result {
    if db.saved_meeting(listed.id) is none
        and db.saved_poll(listed.id)?.canceled_start is some(had) {
      listed.date == had
    }
  }

  db.polls_of(user.id).filter_map(((id, saved)) => {
    if overview.is_current(db, user, id, saved, now) { return none }
    booked = db.meeting_for(user.id, id)
    ArchivedPoll {
      id,
      subject: db.topic_for(user.id, id).subject,
      organizer: account.name_of(db, saved.organizer_id),
      outcome: outcome(saved.status, is_attendee: booked?.attendees.has(user.id) == true),
      date: booked?.start else saved.canceled_start else last_time(saved),
    }
  })
}

fn last_time(saved: Poll) -> Moment {
  saved.starts.max() else panic("a poll keeps at least one time")
}

table outcome(status: Status, is_attendee: Bool) -> Outcome {
  :open     | _     => :lapsed
  :closed   | true  => :held
  :closed   | false => :booked_without_you
  :canceled | _     => :canceled
}
