// Who is booked when. That an answer is suspended is never saved, but worked out from the meetings
// each time, so there's nothing to forget when one is booked or canceled.
part of state

// All that this tells a poll about other meetings is which of its own answers they suspend. If it
// showed who is booked without their answering, anyone could invite the whole office and read off
// who is in a meeting. The poll's own meeting suspends nothing, so that it can move by half an
// hour.
fn State.turnout(self, id: Str, asking: Poll, start: Moment) -> Turnout {
  claim @is_turnout_of(result, id, asking, start)

  span = asking.span(start)
  overlapping = @meetings_during(span)
  replies = asking.guests.map((person_id, guest) => {
    answer = guest.answers.get(start)
    is_suspended =
      accepts(answer) and overlapping.any(it => it.1.attendees.has(person_id) and it.0 != id)
    Reply { person_id, is_required: guest.is_required, answer, is_suspended }
  })

  Turnout { span, replies }
}

pub fn State.book(edit self, id: Str, take booked: Meeting) {
  _ = @polls.update(id, it => it.status = :closed)
  @meetings.insert(id, booked)
}

pub fn State.put_meeting(edit self, id: Str, take changed: Meeting) { @meetings.put(id, changed) }

pub fn State.cancel(edit self, id: Str) {
  claim @has_canceled_just(old self, id)

  start = @meetings.get(id)?.start
  _ = @polls.update(id, it => {
    it.status = :canceled
    it.canceled_start = start
  })

  @meetings.remove(id)
}

// ## For proofs

// Whether the meeting `id` suspends this person's answer for one of a poll's times.
spec fn State.suspends(self, id: Str, asking: Poll, person_id: Str, start: Moment) -> Bool {
  asking.answer_of(person_id, start) is some(:yes | :if_necessary)
    and @books(id, person_id, asking.span(start))
}

spec fn State.books(self, id: Str, person_id: Str, span: Span) -> Bool {
  @meetings.row(id) is some(booked)
    and booked.attendees.has(person_id)
    and booked.span().overlaps(span)
}

pub spec fn State.is_free(self, person_id: Str, span: Span) -> Bool {
  every id: Text { not @books(id, person_id, span) }
}

pub spec fn State.are_free(self, people: [Text], span: Span, apart_from: Str) -> Bool {
  every person_id in people {
    every id: Text { id == apart_from or not @books(id, person_id, span) }
  }
}

// Here and below, `id` is that of the poll `asking`.
spec fn State.is_suspended(self, id: Str, asking: Poll, person_id: Str, start: Moment) -> Bool {
  any other_id: Text {
    other_id != id and @suspends(other_id, asking, person_id, start)
  }
}

pub spec fn State.is_turnout_of(
  self,
  shown: Turnout,
  id: Str,
  asking: Poll,
  start: Moment,
) -> Bool {
  shown.span.start == start
    and shown.span.end == start + asking.minutes * 60s
    and shown.replies.map(it => it.person_id) == asking.guests.keys()
    and every reply in shown.replies {
      asking.guests.get(reply.person_id) is some(guest)
        and reply.is_required == guest.is_required
        and reply.answer == guest.answers.get(start)
        and reply.is_suspended == @is_suspended(id, asking, reply.person_id, start)
    }
}

// Whether this person could come, if `blank` stands in for an answer that hasn't been given.
pub spec fn State.could_come(
  self,
  id: Str,
  asking: Poll,
  person_id: Str,
  start: Moment,
  blank: Answer,
) -> Bool {
  asking.guests.get(person_id) is some(guest)
    and (guest.answers.get(start) else blank) != :no
    and not @is_suspended(id, asking, person_id, start)
}

pub spec fn State.could_close(self, id: Str, asking: Poll, start: Moment, blank: Answer) -> Bool {
  (any person_id, _ in asking.guests { @could_come(id, asking, person_id, start, blank) })
    and every person_id, guest in asking.guests {
      @could_come(id, asking, person_id, start, blank) or not guest.is_required
    }
}

pub spec fn State.has_booked_all_who_could_come(
  self,
  before: State,
  id: Str,
  start: Moment,
) -> Bool {
  before.polls.row(id) is some(asked)
    and @meetings.row(id) is some(booked)
    and booked.start == start
    and every person_id: Text {
      booked.attendees.has(person_id) == before.could_come(id, asked, person_id, start, blank: :no)
    }
}

// Whether this is the person's answer for the meeting's time, and they're in it just if it's a yes.
pub spec fn State.has_settled(self, id: Str, person_id: Str, answer: Answer) -> Bool {
  @meetings.row(id) is some(booked)
    and @polls.row(id) is some(asked)
    and asked.answer_of(person_id, booked.start) == answer
    and booked.attendees.has(person_id) == (answer == :yes)
}

pub spec fn State.has_canceled_just(self, before: State, id: Str) -> Bool {
  // An answer stays suspended exactly if some other meeting was suspending it.
  restores_the_right_ones = every asking_id: Text {
    every asking: Poll {
      every person_id: Text {
        every start: Moment {
          @is_suspended(asking_id, asking, person_id, start) == any other_id: Text {
            other_id != id
              and other_id != asking_id
              and before.suspends(other_id, asking, person_id, start)
          }
        }
      }
    }
  }

  keeps_what_was_said = every poll_id: Text {
    identical(@polls.row(poll_id)?.guests, before.polls.row(poll_id)?.guests)
  }

  restores_the_right_ones and keeps_what_was_said
}
