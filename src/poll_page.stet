// One poll, as one of its guests sees it.
import server/backend { User }
import ../share/schedule { Minutes }
import ./account
import ./poll { Status }
import ./state { State }
import ./topic { Details }

pub data ShownGuest { key id: Text, name: Text, is_required: Bool }

pub data PollPage {
  id: Text,
  details: Details,
  minutes: Minutes,
  status: Status,
  my_id: Text,
  organizer_id: Text,
  guests: List<ShownGuest>,
}

export query get(user: User, db: State, id: Text) -> PollPage {
  saved = db.poll_for(user.id, id)
  guests = saved.guests.map((person_id, guest) => {
    ShownGuest {
      id: person_id,
      name: account.name_of(db, person_id),
      is_required: guest.is_required,
    }
  })

  PollPage {
    id,
    details: db.topic_for(user.id, id).details(),
    minutes: saved.minutes,
    status: saved.status,
    my_id: user.id,
    organizer_id: saved.organizer_id,
    guests,
  }
}
