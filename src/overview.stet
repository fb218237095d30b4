// The lists of someone's polls.
import server/backend { Now, User }
import ../share/schedule { Span }
import ./account
import ./meeting { Meeting }
import ./poll { Poll }
import ./ranking
import ./rivals { Rival }
import ./state { State }

pub data BestTime { span: Span, is_agreed: Bool, has_warning: Bool }

pub data OpenPoll {
  key id: Text,
  subject: Text,
  organizer: Text,
  is_mine: Bool,
  people: Int,
  people_done: Int,
  times_to_answer: Int,
  workable_times: Int,
  best: BestTime?,
  booked_start: Moment?,  // its meeting's, if this is a search for a new time
}

pub data UpcomingMeeting { key id: Text, subject: Text, place: Text, span: Span }

pub data Overview {
  polls: List<OpenPoll> = [],
  meetings: List<UpcomingMeeting> = [],
  invitations: List<UpcomingMeeting> = [],  // the meetings that they have yet to join or decline
}

// Gives the newest poll first, and the soonest meeting.
export query current(user: User, db: State, now: Now) -> Overview {
  claim succeeds and every listed in result.polls { db.is_part_of(user.id, listed.id) }
  claim succeeds and every listed in result.meetings { db.is_part_of(user.id, listed.id) }
  claim succeeds and every listed in result.invitations { db.is_part_of(user.id, listed.id) }

  // Rivals are costly to work out, and each poll is a rival of the others.
  claim State.rivals_for.calls.size <= 1

  own = db.polls_of(user.id)
  asking = own.filter(((id, saved)) => saved.is_asking(db.meeting_for(user.id, id), now))
  others = db.rivals_for(user.id, asking, now)
  var shown = Overview {}
  for (id, saved) in asking {
    if is_current(db, user, id, saved, now) {
      shown.polls.push(summarize(db, user, id, saved, others, now))
    }
  }

  for (id, saved) in own {
    booked = db.meeting_for(user.id, id) else continue
    if not concerns(user, saved, booked, now) { continue }
    about = db.topic_for(user.id, id)
    listed = UpcomingMeeting { id, subject: about.subject, place: about.place, span: booked.span() }
    if booked.attendees.has(user.id) {
      shown.meetings.push(listed)
    } else {
      shown.invitations.push(listed)
    }
  }

  shown.meetings.sort_by(it => it.span.start)
  shown.invitations.sort_by(it => it.span.start)
  shown
}

// A poll whose times have all passed stays current for its organizer, who can add more.
pub fn is_current(db: State, user: User, id: Str, saved: Poll, now: Moment) -> Bool {
  match saved.status {
    :open => saved.organizer_id == user.id or saved.starts.any(it => now < it)
    :closed => db.meeting_for(user.id, id) is some(booked)
      and (booked.is_searching(now) or concerns(user, saved, booked, now))
    :canceled => false
  }
}

// Whether they're still to go to this meeting, or to say if they will.
fn concerns(user: User, saved: Poll, booked: Meeting, now: Moment) -> Bool {
  not booked.is_over(now)
    and (booked.attendees.has(user.id) or saved.awaits(user.id, booked.start, now))
}

fn summarize(
  db: State,
  user: User,
  id: Str,
  saved: Poll,
  others: [Rival],
  now: Moment,
) -> OpenPoll {
  proved require db.shows(user.id, id, saved)
  proved require rivals.are_rivals_of(
    others,
    db.seen_by(user.id, now),
    saved,
    saved.freed_by_booking(id),
  )

  booked = db.meeting_for(user.id, id)
  times = ranking.candidates(db, user.id, id, saved, booked, others, now)
  ranked = ranking.best_first(times)
  OpenPoll {
    id,
    subject: db.topic_for(user.id, id).subject,
    organizer: account.name_of(db, saved.organizer_id),
    is_mine: saved.organizer_id == user.id,
    people: saved.guests.size,
    people_done: saved.guests.count((person_id, guest) => {
      not guest.answers.is_empty() and saved.times_awaiting(person_id, booked, now) == 0
    }),
    times_to_answer: saved.times_awaiting(user.id, booked, now),
    workable_times: ranked.size,
    best: times.first_where(it => ranked.first() == it.plan.start).map(it => BestTime {
      span: it.turnout.span,
      is_agreed: it.verdict == :agreed,
      has_warning: not it.plan.warnings.is_empty(),
    }),
    booked_start: booked?.start,
  }
}
