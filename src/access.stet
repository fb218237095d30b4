// Who may see and do what. State's tables are private, so queries and mutations get their rows from
// these functions, and don't test the user themselves.
part of state

// To anyone who isn't part of it, a poll looks just like one that doesn't exist.
pub fn State.poll_for(self, user_id: Str, id: Str) -> Poll {
  claim succeeds == @is_part_of(user_id, id)
  claim if succeeds { identical(@polls.row(id), some(result)) }

  if @polls.get(id) is some(found) and found.guests.has(user_id) { return found }
  fail calls.not_found("There's no such poll, or you aren't part of it.")
}

// Each is paired with its id, and the newest is first.
pub fn State.polls_of(self, user_id: Str) -> List<(Text, Poll)> {
  claim every (id, found) in result { @shows(user_id, id, found) }
  claim every id: Text {
    if @is_part_of(user_id, id) { result.any(it => it.0 == id) }
  }

  @polls.all_with_key(it => it.guest, user_id).reversed().to_list()
}

pub fn State.organized_poll(self, user_id: Str, id: Str) -> Poll {
  found = @poll_for(user_id, id)
  if found.organizer_id != user_id {
    fail calls.forbidden("Only the poll's organizer can do that.")
  }

  found
}

pub fn State.meeting_for(self, user_id: Str, id: Str) -> Meeting? {
  claim succeeds == @is_part_of(user_id, id)
  claim if succeeds { identical(result, @meetings.row(id)) }

  _ = @poll_for(user_id, id)
  @meetings.get(id)
}

// This is the only way to read a subject.
pub fn State.topic_for(self, user_id: Str, id: Str) -> Topic {
  claim succeeds == @is_part_of(user_id, id)

  _ = @poll_for(user_id, id)
  stored = @topics.get(id) else panic("a poll is saved with its topic")
  stored.read(private_rows.read_as(id)) else panic("a topic's owner is its poll")
}

// A turnout says who is booked. So a caller has to prove that the poll is one of the user's, just
// as it's saved, and not one in which it has answered for somebody.
pub fn State.turnout_for(self, user_id: Str, id: Str, asking: Poll, start: Moment) -> Turnout {
  proved require @shows(user_id, id, asking)

  @turnout(asking, start)
}

// The other open polls that have any of this one's people. Only those that the user is part of are
// named.
pub fn State.rivals_for(self, user_id: Str, id: Str, asking: Poll, now: Moment) -> List<Rival> {
  var ids = Set<Text>()
  for person_id, _ in asking.guests {
    for row in @polls.all_with_key(it => it.guest_while_open, person_id) { ids.add(row.key()) }
  }

  var found = List<Rival>()
  for other_id in ids {
    other = @polls.get(other_id) else panic("the index has just given its id")
    if other_id == id or not other.shares_hours_with(asking) { continue }

    found.push(@rival_for(user_id, other_id, other, now))
  }

  found
}

fn State.rival_for(self, user_id: Str, id: Str, other: Poll, now: Moment) -> Rival {
  upcoming = other.starts.filter(start => now < start)
  times = upcoming.map(start => RivalTime { start, busy: @busy_people_for(user_id, other, start) })
  Rival(@link_for(user_id, id), other, times)
}

// Who is booked at one of a poll's times. A meeting that's hidden from the user only counts for
// those whose answer it suspends. Otherwise anyone could start a poll for each colleague, and read
// off from the warnings who is in that meeting.
fn State.busy_people_for(self, user_id: Str, asking: Poll, start: Moment) -> List<Text> {
  @meetings_during(asking.span(start)).flat_map(((id, booked)) => {
    is_known = @polls.read(id, it => it.guests.has(user_id)) == true
    booked.attendees.filter(it => is_known or accepts(asking.answer_of(it, start)))
  })
}

fn State.link_for(self, user_id: Str, id: Str) -> PollLink? {
  claim (result is not none) == @is_part_of(user_id, id)

  about = @topic_for(user_id, id) catch _ { return none }
  PollLink { id, subject: about.subject }
}

// ## For proofs

pub spec fn State.is_part_of(self, user_id: Str, id: Str) -> Bool {
  @polls.row(id) is some(saved) and saved.guests.has(user_id)
}

// Whether `found` is the poll that's saved under `id`, and the user is one of its guests.
pub spec fn State.shows(self, user_id: Str, id: Str, found: Poll) -> Bool {
  identical(@polls.row(id), some(found)) and found.guests.has(user_id)
}
