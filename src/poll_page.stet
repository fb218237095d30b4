// One poll, as one of its guests sees it.
import server/backend { Now, User }
import ../share/schedule { Minutes }
import ../share/turnout { Turnout, Verdict }
import ./account
import ./poll { Status }
import ./state { State }
import ./topic { Details }

pub data ShownGuest { key id: Text, name: Text, is_required: Bool }

pub data ShownTime { key start: Moment, turnout: Turnout, verdict: Verdict }

pub data PollPage {
  id: Text,
  details: Details,
  minutes: Minutes,
  status: Status,
  my_id: Text,
  organizer_id: Text,
  guests: List<ShownGuest>,
  times: List<ShownTime>,  // earliest first
}

export query get(user: User, db: State, now: Now, id: Text) -> PollPage {
  saved = db.poll_for(user.id, id)
  guests = saved.guests.map((person_id, guest) => {
    ShownGuest {
      id: person_id,
      name: account.name_of(db, person_id),
      is_required: guest.is_required,
    }
  })

  times = saved.starts.sorted().map(start => {
    expected = db.turnout(saved, start)
    ShownTime { start, turnout: expected, verdict: expected.verdict(now) }
  })

  PollPage {
    id,
    details: db.topic_for(user.id, id).details(),
    minutes: saved.minutes,
    status: saved.status,
    my_id: user.id,
    organizer_id: saved.organizer_id,
    guests,
    times,
  }
}
