// One poll, as one of its guests sees it.
import calls
import server/backend { Now, User }
import server/members { Members }
import server/saved_state
import ../share/schedule { Minutes, Span }
import ./account
import ./attending
import ./decisions { Plan, Stage }
import ./meeting { Meeting }
import ./poll { Poll }
import ./ranking { Candidate }
import ./rivals { Rival }
import ./state { database, State, is_disabled }
import ./topic { Details }

pub data ShownGuest { key id: Text, name: Text, is_required: Bool, is_disabled: Bool = false }

pub data Booking {
  span: Span,
  attendees: List<Text>,
  awaited: List<Text>,  // the guests who could still answer for its time, and haven't
  awaits_me: Bool,      // whether the reader is one of those
  is_searching: Bool,
  has_begun: Bool,
  is_over: Bool,
}

pub data PollPage {
  id: Text,
  details: Details,
  minutes: Minutes,
  stage: Stage,
  my_id: Text,
  organizer_id: Text,
  may_cancel: Bool,
  guests: List<ShownGuest>,
  times: List<Candidate>,    // earliest first, while it's open or searching, and not the booked one
  best_first: List<Moment>,  // the starts of the workable times
  booking: Booking?,
  canceled_start: Moment?,  // that of the meeting which was canceled
  joining: Plan?,           // for a reader who isn't in a meeting that's still to come
}

// A query that took `db` couldn't read the accounts. The claims here carry those of `page_for`
// through to the reply.
export query get(user: User, now: Now, id: Text) -> PollPage {
  claim before page_for(reader, db, accounts, at, poll_id) {
    reader.id == user.id
      and at == now
      and poll_id == id
      and (any saved_state.Database<State>.state returned saved { identical(saved.value, db) })
      and any saved_state.Database<State>.members returned saved {
        identical(saved.value, accounts)
      }
  }

  claim if succeeds {
    any page_for returned page { identical(result, page) }
  } else {
    fails calls.CallError(sent) and any page_for failed refusal { identical(sent, refusal) }
  }

  page_for(user, database.state(), database.members(), now, id)
}

pub fn page_for(user: User, db: State, accounts: Members, now: Moment, id: Text) -> PollPage {
  claim succeeds == db.is_part_of(user.id, id)
  claim if succeeds and db.saved_poll(id) is some(asking) {
    result.guests.map(it => it.id) == asking.guests.keys()
      and result.times.map(it => it.plan.start)
        == asked_starts(asking, db.saved_meeting(id), now).sorted()
      and every time in result.times { time.is_true_of(db.seen_by(user.id, now), id, asking) }
  }

  claim if succeeds { result.canceled_start == db.saved_poll(id)?.canceled_start }
  claim if succeeds {
    every guest in result.guests {
      guest.is_disabled == (accounts.get(guest.id)?.disabled == true)
    }
  }

  claim if succeeds {
    (result.joining is not none)
      == (db.saved_meeting(id) is some(booked)
        and now < booked.start
        and not booked.attendees.has(user.id))
  }

  claim if succeeds
      and result.booking is some(shown)
      and db.saved_meeting(id) is some(booked)
      and db.saved_poll(id) is some(asking) {
    every person_id: Text {
      shown.awaited.has(person_id)
        == (asking.guests.has(person_id)
          and asking.starts.has(booked.start)
          and now < booked.start
          and asking.answer_of(person_id, booked.start) is none)
    }
  }

  claim if succeeds
      and result.joining is some(plan)
      and db.saved_meeting(id) is some(booked)
      and db.saved_poll(id) is some(asking) {
    attending.is_true_plan(plan, db.seen_by(user.id, now), id, asking, booked)
  }

  saved = db.poll_for(user.id, id)
  guests = saved.guests.map((person_id, guest) => {
    ShownGuest {
      id: person_id,
      name: account.name_of(db, person_id),
      is_required: guest.is_required,
      is_disabled: is_disabled(accounts, person_id),
    }
  })

  booked = db.meeting_for(user.id, id)
  is_asking = saved.is_asking(booked, now)
  could_join =
    booked is some(meeting) and not meeting.has_begun(now) and not meeting.attendees.has(user.id)
  others: List<Rival> = if is_asking or could_join {
    db.rivals_for(user.id, [(id, saved)], now)
  } else {
    []
  }

  times: List<Candidate> = if is_asking {
    ranking.candidates(db, user.id, id, saved, booked, others, now)
  } else {
    []
  }

  PollPage {
    id,
    details: db.topic_for(user.id, id).details(),
    minutes: saved.minutes,
    stage: decisions.stage_of(db, user.id, id),
    my_id: user.id,
    organizer_id: saved.organizer_id,
    may_cancel: db.may_cancel(accounts, user.id, id, now),
    guests,
    times,
    best_first: ranking.best_first(times),
    booking: booked.map(it => Booking {
      span: it.span(),
      attendees: it.attendees,
      awaited: saved.guests.keys().filter(person_id => saved.awaits(person_id, it.start, now)),
      awaits_me: saved.awaits(user.id, it.start, now),
      is_searching: it.is_searching(now),
      has_begun: it.has_begun(now),
      is_over: it.is_over(now),
    }),
    canceled_start: saved.canceled_start,
    joining: if could_join and booked is some(meeting) {
      attending.plan_to_join(db, user.id, id, saved, meeting, others, now)
    } else {
      none
    },
  }
}

// ## For proofs

// All of an open poll's times, or a search's apart from the booked one.
spec fn asked_starts(asking: Poll, booked: Meeting?, now: Moment) -> [Moment] {
  is_searching =
    asking.status == :closed and booked is some(it) and it.has_search and now < it.start
  if asking.status == :open or is_searching {
    asking.starts.filter(start => start != booked?.start)
  } else {
    []
  }
}
