// What someone has been booked for, and what they've said yes to, in all of their polls.
import server/backend { Now, User }
import ../share/schedule { Span }
import ../share/turnout { Reply }
import ./poll { Poll }
import ./state { State }

pub type Hold = booked | yes | if_necessary | suspended

pub data Commitment { poll_id: Text, subject: Text, span: Span, hold: Hold }

// The calendar shows all of this week, including its meetings that are over.
const looks_back = 8 * 24h

// Gives the earliest first.
export query mine(user: User, db: State, now: Now) -> List<Commitment> {
  claim succeeds and every listed in result { db.is_part_of(user.id, listed.poll_id) }

  var found = List<Commitment>()
  for (poll_id, saved) in db.polls_of(user.id) {
    for (span, hold) in holds(db, user, poll_id, saved, now) {
      found.push(Commitment {
        poll_id,
        subject: db.topic_for(user.id, poll_id).subject,
        span,
        hold,
      })
    }
  }

  found.sorted_by(it => it.span.start)
}

fn holds(db: State, user: User, id: Str, saved: Poll, now: Moment) -> List<(Span, Hold)> {
  proved require db.shows(user.id, id, saved)

  booked = db.meeting_for(user.id, id)
  var found = List<(Span, Hold)>()
  if booked is some(meeting)
      and meeting.attendees.has(user.id)
      and now - looks_back < meeting.start {
    found.push((meeting.span(), :booked))
  }

  if not saved.is_asking(booked, now) { return found }
  found + saved.choices(booked).filter(start => now < start).filter_map(start => {
    reply = try db.turnout_for(user.id, id, saved, start).reply_of(user.id)
    (saved.span(start), try hold_of(reply))
  })
}

fn hold_of(reply: Reply) -> Hold? {
  if reply.is_suspended { return :suspended }
  match try reply.answer {
    :yes => :yes
    :if_necessary => :if_necessary
    :no => none
  }
}
