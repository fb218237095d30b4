// The rules that `State.rules` holds every change to.
part of state

// All that anyone else can do is answer, or cancel where `may_cancel` lets them.
fn only_organizers_change_polls(
  before: State,
  after: State,
  accounts: Members,
  user_id: Str,
  now: Moment,
) -> Bool {
  after.polls.all_new_values(before.polls, it => it.organizer_id, id => id == user_id)
    and after.polls.all_changes(before.polls, (id, old_poll, new_poll) => {
      was = old_poll else return true
      if was.organizer_id == user_id { return true }
      changed = new_poll else return false
      asks_the_same(was, changed)
        and (changed.status == was.status
          or (changed.status == :canceled and before.may_cancel(accounts, user_id, id, now)))
    })
}

fn asks_the_same(was: Poll, changed: Poll) -> Bool {
  was.organizer_id == changed.organizer_id
    and was.minutes == changed.minutes
    and was.starts == changed.starts
    and was.guests.all((id, _) => changed.guests.has(id))
    and changed.guests.all((id, guest) => was.guests.get(id)?.is_required == guest.is_required)
}

fn only_organizers_set_topics(before: State, after: State, user_id: Str) -> Bool {
  after.topics.all_changes(before.topics, (id, _, _) => {
    before.polls.get(id)?.organizer_id == user_id or after.polls.get(id)?.organizer_id == user_id
  })
}

// Someone else's answer only goes when they're removed from the poll, or its time is. So closing
// and canceling never change what anyone said, in any poll.
fn others_answers_are_untouched(before: State, after: State, user_id: Str) -> Bool {
  after.polls.all_changes(before.polls, (_, old_poll, new_poll) => {
    changed = new_poll else return true
    changed.guests.all((id, guest) => {
      id == user_id or keeps_answers(old_poll?.guests.get(id), guest, changed.starts)
    })
  })
}

fn keeps_answers(old_guest: Guest?, guest: Guest, starts: [Moment]) -> Bool {
  was = old_guest else return guest.answers.is_empty()
  guest.answers.all((start, answer) => was.answers.get(start) == answer)
    and was.answers.all((start, _) => guest.answers.has(start) or not starts.has(start))
}

// A longer meeting would stretch each yes over hours that nobody had accepted.
fn lengths_are_fixed(before: State, after: State) -> Bool {
  after.polls.all_changes(before.polls, (_, old_poll, new_poll) => {
    (some(was), some(changed)) = (old_poll, new_poll) else return true
    was.minutes == changed.minutes
  })
}

fn settled_polls_stay_settled(before: State, after: State, now: Moment) -> Bool {
  after.polls.all_changes(before.polls, (id, old_poll, new_poll) => {
    (some(was), some(changed)) = (old_poll, new_poll) else return true
    if changed.status == :open or (was.starts == changed.starts and was.guests == changed.guests) {
      return true
    }

    booked = before.meetings.get(id) else return false
    changed.status == :closed
      and now < booked.start
      and (booked.has_search or keeps_other_times(was, changed, booked))
  })
}

fn keeps_other_times(was: Poll, changed: Poll, booked: Meeting) -> Bool {
  was.starts == changed.starts and changed.guests.all((id, guest) => {
    was.starts.all(at => at == booked.start or guest.answers.get(at) == was.answer_of(id, at))
  })
}

// The exceptions are a move, and someone whom the organizer removes from the poll.
fn people_come_and_go_by_choice(before: State, after: State, user_id: Str, now: Moment) -> Bool {
  after.meetings.all_changes(before.meetings, (id, old_meeting, new_meeting) => {
    (some(was), some(changed)) = (old_meeting, new_meeting) else return true
    if now >= was.start { return false }
    if changed.start != was.start { return true }
    changed.attendees.all(it => it == user_id or was.attendees.has(it))
      and was.attendees.all(it => {
        it == user_id or changed.attendees.has(it) or after.polls.get(id)?.guests.has(it) == false
      })
  })
}

// A meeting only loses its time by being canceled, or by a move, which ends its search. Starting a
// search or keeping the time changes nothing else about it.
fn meetings_keep_their_times(before: State, after: State, user_id: Str) -> Bool {
  after.meetings.all_changes(before.meetings, (id, old_meeting, new_meeting) => {
    was = old_meeting else return true
    changed = new_meeting else return after.polls.get(id)?.status == :canceled
    is_organizer = before.polls.get(id)?.organizer_id == user_id
    if changed.start != was.start {
      return is_organizer and was.has_search and not changed.has_search
    }

    changed.has_search == was.has_search or (is_organizer and changed.attendees == was.attendees)
  })
}

// A poll has that time from the moment that its meeting is canceled until it's reopened.
fn canceled_meetings_keep_their_times(before: State, after: State) -> Bool {
  after.polls.all_changes(before.polls, (id, old_poll, new_poll) => {
    changed = new_poll else return true
    changed.canceled_start == match (old_poll?.status == :canceled, changed.status == :canceled) {
      (false, true) => before.meetings.get(id)?.start
      (true, false) => none
      else => old_poll?.canceled_start
    }
  })
}

// `changes_leave_meetings_allowed` covers a meeting that keeps its time.
fn new_times_are_upcoming_and_allowed(before: State, after: State, now: Moment) -> Bool {
  after.meetings.all_changes(before.meetings, (id, old_meeting, new_meeting) => {
    booked = new_meeting else return true
    if old_meeting?.start == booked.start { return true }
    asked = before.polls.get(id) else return false
    (asked.status == :open or old_meeting is not none)
      and now < booked.start
      and poll_allows_meeting(asked, booked)
  })
}

// Whether the meeting is at one of the poll's times, which its people have accepted, and has
// everyone who is required.
fn poll_allows_meeting(asked: Poll, booked: Meeting) -> Bool {
  asked.starts.has(booked.start)
    and asked.minutes == booked.minutes
    and not booked.attendees.is_empty()
    and asked.guests.all((id, guest) => not guest.is_required or booked.attendees.has(id))
    and booked.attendees.all(it => asked.answer_of(it, booked.start) is some(:yes | :if_necessary))
}

// A meeting that's already booked stays as it is when one of its people is disabled.
fn no_disabled_account_is_booked(before: State, after: State, accounts: Members) -> Bool {
  after.meetings.all_changes(before.meetings, (_, old_meeting, new_meeting) => {
    booked = new_meeting else return true
    booked.attendees.all(it => {
      not is_disabled(accounts, it)
        or (old_meeting is some(was) and was.start == booked.start and was.attendees.has(it))
    })
  })
}

// This can be broken from either side, so it looks at the changes to both tables.
fn changes_leave_meetings_allowed(before: State, after: State) -> Bool {
  after.polls.all_changes(before.polls, (id, _, new_poll) => {
    new_poll?.status != :closed or after.saved_poll_allows_its_meeting(id)
  })
    and after.meetings.all_changes(
      before.meetings,
      (id, _, _) => after.saved_poll_allows_its_meeting(id),
    )
}

fn State.saved_poll_allows_its_meeting(self, id: Str) -> Bool {
  booked = @meetings.get(id) else return true
  @polls.get(id) is some(asked) and poll_allows_meeting(asked, booked)
}

fn meetings_match_polls(before: State, after: State) -> Bool {
  after.polls.all_changes(before.polls, (id, old_poll, new_poll) => {
    (old_poll?.status == :closed) == (new_poll?.status == :closed) or after.meeting_matches_poll(id)
  }) and after.meetings.all_changes(before.meetings, (id, _, _) => after.meeting_matches_poll(id))
}

fn State.meeting_matches_poll(self, id: Str) -> Bool {
  @meetings.has(id) == (@polls.get(id)?.status == :closed)
}

fn new_meetings_are_clear(before: State, after: State) -> Bool {
  after.meetings.all_changes(before.meetings, (id, _, new_meeting) => {
    after.is_clear(id, new_meeting else return true)
  })
}

fn State.is_clear(self, id: Str, booked: Meeting) -> Bool {
  claim result == @clashes_with_none(id, booked)

  @meetings_during(booked.span()).all(((other_id, other)) => {
    other_id == id or not booked.attendees.any(it => other.attendees.has(it))
  })
}

// ## For proofs

// What's true of all the rows in a new store, and stays true through every change.
spec fn State.is_valid(self) -> Bool {
  @all_meetings_match_polls() and @every_poll_allows_its_meeting() and @nobody_is_booked_twice()
}

pub proof fn new_state_is_valid() { claim State {}.is_valid() }

pub proof fn joining_keeps_valid(before: State, after: State, id: Text, person_id: Text) {
  require after.polls.differs_only_at(before.polls, id)
  require after.meetings.differs_only_at(before.meetings, id)
  require after.has_settled(id, person_id, :yes)
  require (before.polls.row(id), after.polls.row(id)) is (some(was), some(changed))
    and changed.differs_only_in_answers_of(person_id, was)
  require (before.meetings.row(id), after.meetings.row(id)) is (some(was), some(changed))
    and before.is_free(person_id, was.span())
    and identical(changed, Meeting { ..was, attendees: changed.attendees })
    and every it: Text {
      changed.attendees.has(it) == (it == person_id or was.attendees.has(it))
    }

  claim if before.is_valid() { after.is_valid() }
}

spec fn State.all_meetings_match_polls(self) -> Bool {
  every id: Text {
    (@meetings.row(id) is not none) == (@polls.row(id)?.status == :closed)
  }
}

spec fn State.every_poll_allows_its_meeting(self) -> Bool {
  every id: Text {
    if @meetings.row(id) is some(booked) {
      @polls.row(id) is some(asked) and poll_allows_meeting(asked, booked)
    }
  }
}

spec fn State.nobody_is_booked_twice(self) -> Bool {
  every id: Text {
    if @meetings.row(id) is some(booked) { @clashes_with_none(id, booked) }
  }
}

spec fn State.clashes_with_none(self, id: Str, booked: Meeting) -> Bool {
  every other_id: Text {
    if other_id != id
        and @meetings.row(other_id) is some(other)
        and other.span().overlaps(booked.span()) {
      every person_id in booked.attendees { not other.attendees.has(person_id) }
    }
  }
}
