// One poll, as one of its guests sees it.
import server/backend { Now, User }
import ../share/schedule { Minutes, Span }
import ./account
import ./canceling { Stage }
import ./ranking { Candidate }
import ./state { State }
import ./topic { Details }

pub data ShownGuest { key id: Text, name: Text, is_required: Bool }

pub data Booking { span: Span, attendees: List<Text>, is_over: Bool }

pub data PollPage {
  id: Text,
  details: Details,
  minutes: Minutes,
  stage: Stage,
  my_id: Text,
  organizer_id: Text,
  guests: List<ShownGuest>,
  times: List<Candidate>,    // earliest first, and only while the poll is open
  best_first: List<Moment>,  // the starts of the workable times
  booking: Booking?,
}

export query get(user: User, db: State, now: Now, id: Text) -> PollPage {
  claim succeeds == db.is_part_of(user.id, id)
  claim if succeeds and db.saved_poll(id) is some(asking) {
    result.guests.map(it => it.id) == asking.guests.keys()
      and result.times.map(it => it.plan.start)
        == (if asking.status == :open { asking.starts.sorted() } else { [] })
      and every time in result.times { time.is_true_of(db.seen_by(user.id, now), id, asking) }
  }

  saved = db.poll_for(user.id, id)
  guests = saved.guests.map((person_id, guest) => {
    ShownGuest {
      id: person_id,
      name: account.name_of(db, person_id),
      is_required: guest.is_required,
    }
  })

  times: List<Candidate> = if saved.status == :open {
    ranking.candidates(db, user.id, id, saved, db.rivals_for(user.id, [(id, saved)], now), now)
  } else {
    []
  }

  PollPage {
    id,
    details: db.topic_for(user.id, id).details(),
    minutes: saved.minutes,
    stage: canceling.stage_of(db, user.id, id),
    my_id: user.id,
    organizer_id: saved.organizer_id,
    guests,
    times,
    best_first: ranking.best_first(times),
    booking: db.meeting_for(user.id, id)
      .map(it => Booking { span: it.span(), attendees: it.attendees, is_over: it.is_over(now) }),
  }
}
