// One poll, as one of its guests sees it.
import server/backend { Now, User }
import ../share/schedule { Minutes, Span }
import ../share/turnout { Turnout, Verdict }
import ./account
import ./canceling { Stage }
import ./closing { Plan }
import ./poll { Poll }
import ./state { State }
import ./topic { Details }

pub data ShownGuest { key id: Text, name: Text, is_required: Bool }

pub data ShownTime { key start: Moment, turnout: Turnout, verdict: Verdict, plan: Plan }

pub data Booking { span: Span, attendees: List<Text> }

pub data PollPage {
  id: Text,
  details: Details,
  minutes: Minutes,
  stage: Stage,
  my_id: Text,
  organizer_id: Text,
  guests: List<ShownGuest>,
  times: List<ShownTime>,  // earliest first, and only while the poll is open
  booking: Booking?,
}

export query get(user: User, db: State, now: Now, id: Text) -> PollPage {
  saved = db.poll_for(user.id, id)
  guests = saved.guests.map((person_id, guest) => {
    ShownGuest {
      id: person_id,
      name: account.name_of(db, person_id),
      is_required: guest.is_required,
    }
  })

  PollPage {
    id,
    details: db.topic_for(user.id, id).details(),
    minutes: saved.minutes,
    stage: canceling.stage_of(db, user.id, id),
    my_id: user.id,
    organizer_id: saved.organizer_id,
    guests,
    times: if saved.status == :open { shown_times(db, user, id, saved, now) } else { [] },
    booking: db.meeting_for(user.id, id)
      .map(it => Booking { span: it.span(), attendees: it.attendees }),
  }
}

fn shown_times(db: State, user: User, id: Str, saved: Poll, now: Moment) -> List<ShownTime> {
  rivals = db.rivals_for(user.id, id, saved, now)
  saved.starts.sorted().map(start => {
    expected = db.turnout(saved, start)
    ShownTime {
      start,
      turnout: expected,
      verdict: expected.verdict(now),
      plan: closing.plan_for(id, expected, rivals, now),
    }
  })
}
