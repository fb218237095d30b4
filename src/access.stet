// Who may see and do what. State's tables are private, so queries and mutations get their rows from
// these functions, and don't test the user themselves.
part of state

// To anyone who isn't part of it, a poll looks just like one that doesn't exist.
pub fn State.poll_for(self, user_id: Str, id: Str) -> Poll {
  claim succeeds == @is_part_of(user_id, id)
  claim if succeeds { identical(@polls.row(id), some(result)) }

  if @polls.get(id) is some(found) and found.guests.has(user_id) { return found }
  fail no_such_poll()
}

// Each list asks this of every poll, so it doesn't copy the poll as `poll_for` would.
fn State.check_is_part_of(self, user_id: Str, id: Str) {
  if @polls.read(id, it => it.guests.has(user_id)) != true { fail no_such_poll() }
}

fn no_such_poll() -> calls.CallError {
  calls.not_found("There's no such poll, or you aren't part of it.")
}

// Each is paired with its id, and the newest is first.
pub fn State.polls_of(self, user_id: Str) -> List<(Text, Poll)> {
  claim every (id, found) in result { @shows(user_id, id, found) }
  claim every id: Text {
    if @is_part_of(user_id, id) { result.any(it => it.0 == id) }
  }

  @polls.all_with_key(it => it.guest, user_id).reversed().to_list()
}

fn State.poll_ids_of(self, user_id: Str) -> Set<Text> {
  claim every id: Text { result.has(id) == @is_part_of(user_id, id) }

  Set.of(@polls.all_with_key(it => it.guest, user_id).keys())
}

pub fn is_disabled(accounts: Members, person_id: Str) -> Bool {
  accounts.get(person_id)?.disabled == true
}

pub fn State.organized_poll(self, user_id: Str, id: Str) -> Poll {
  claim if succeeds {
    @shows(user_id, id, result) and result.organizer_id == user_id
  }

  found = @poll_for(user_id, id)
  if found.organizer_id != user_id {
    fail calls.forbidden("Only the poll's organizer can do that.")
  }

  found
}

// While its organizer is disabled, a poll can be canceled by those whom it still holds: any guest
// while it's open, and then whoever is booked. The mutation is proved against this, so it mustn't
// call it.
pub fn State.may_cancel(self, accounts: Members, user_id: Str, id: Str, now: Moment) -> Bool {
  found = @polls.get(id) else return false
  booked = @meetings.get(id)
  is_held = booked?.attendees.has(user_id) != false
  found.guests.has(user_id)
    and found.status != :canceled
    and booked?.is_over(now) != true
    and (found.organizer_id == user_id or (is_held and is_disabled(accounts, found.organizer_id)))
}

// Fails, and says why, if this poll isn't for the user to cancel.
pub fn State.poll_to_cancel(self, accounts: Members, user_id: Str, id: Str) -> Poll {
  found = @poll_for(user_id, id)
  if not is_disabled(accounts, found.organizer_id) or found.organizer_id == user_id {
    return @organized_poll(user_id, id)
  }

  if @meetings.get(id) is some(booked) and not booked.attendees.has(user_id) {
    fail calls.forbidden("Only someone who is booked for this meeting can cancel it.")
  }

  found
}

pub fn State.meeting_for(self, user_id: Str, id: Str) -> Meeting? {
  claim succeeds == @is_part_of(user_id, id)
  claim if succeeds { identical(result, @meetings.row(id)) }

  @check_is_part_of(user_id, id)
  @meetings.get(id)
}

// Fails, and says why, unless the poll has a meeting that's still to come.
pub fn State.meeting_to_change(self, user_id: Str, id: Str, now: Moment) -> Meeting {
  if @poll_for(user_id, id).status != :closed {
    fail calls.invalid("This poll has no booked meeting.")
  }

  booked = @meetings.get(id) else panic("a closed poll has a meeting")
  if booked.has_begun(now) { fail calls.invalid("This meeting has already begun.") }
  booked
}

// This is the only way to read a subject.
pub fn State.topic_for(self, user_id: Str, id: Str) -> Topic {
  claim succeeds == @is_part_of(user_id, id)
  claim before private_rows.read_as(owner) { owner == id }

  @check_is_part_of(user_id, id)
  stored = @topics.get(id) else panic("a poll is saved with its topic")
  stored.read(private_rows.read_as(id)) else panic("a topic's owner is its poll")
}

// A turnout says who is booked. So a caller has to prove that the poll is one of the user's, just
// as it's saved, and not one in which it has answered for somebody.
pub fn State.turnout_for(self, user_id: Str, id: Str, asking: Poll, start: Moment) -> Turnout {
  proved require @shows(user_id, id, asking)

  @turnout(id, asking, start)
}

// Only the user's own meetings count, so this tells them nothing new.
pub fn State.is_booked_during(self, user_id: Str, span: Span) -> Bool {
  claim result == not @is_free(user_id, span)

  @meetings_during(span).any(it => it.1.attendees.has(user_id))
}

// The subject of the user's own meeting that starts just then, if they have one.
pub fn State.subject_booked_at(self, user_id: Str, start: Moment) -> Text? {
  claim (result is not none) == any id: Text {
    @meetings.row(id) is some(booked) and booked.start == start and booked.attendees.has(user_id)
  }

  (id, _) = try @meetings_starting_at(start).first_where(it => it.1.attendees.has(user_id))
  about = @topic_for(user_id, id) catch _ { panic("whoever is booked is a guest") }
  about.subject
}

// ## For proofs

pub spec fn State.is_part_of(self, user_id: Str, id: Str) -> Bool {
  @polls.row(id) is some(saved) and saved.guests.has(user_id)
}

// Whether `found` is the poll that's saved under `id`, and the user is one of its guests.
pub spec fn State.shows(self, user_id: Str, id: Str, found: Poll) -> Bool {
  identical(@polls.row(id), some(found)) and found.guests.has(user_id)
}

pub spec fn State.saved_poll(self, id: Str) -> Poll? { @polls.row(id) }
pub spec fn State.saved_meeting(self, id: Str) -> Meeting? { @meetings.row(id) }

// Whether the user's polls and their meetings are the same in `other`, with the same answers
// suspended. This says nothing of any other poll.
pub spec fn State.has_same_polls_for(self, user_id: Str, other: State) -> Bool {
  every id: Text {
    @is_part_of(user_id, id) == other.is_part_of(user_id, id)
      and if @polls.row(id) is some(own) and own.guests.has(user_id) {
        identical(other.polls.row(id), some(own))
          and identical(other.meetings.row(id), @meetings.row(id))
          and every start in own.starts {
            every person_id: Text {
              @is_suspended(id, own, person_id, start)
                == other.is_suspended(id, own, person_id, start)
            }
          }
      }
  }
}

// Whether the user's polls would also have the same answers suspended without the meeting `freed`.
pub spec fn State.would_suspend_alike(self, user_id: Str, other: State, freed: Text) -> Bool {
  every id: Text {
    if @polls.row(id) is some(own) and own.guests.has(user_id) {
      every start in own.starts {
        every person_id: Text {
          (any it: Text {
            it != id and it != freed and @suspends(it, own, person_id, start)
          })
            == any it: Text {
              it != id and it != freed and other.suspends(it, own, person_id, start)
            }
        }
      }
    }
  }
}
