// Who may see and do what. State's tables are private, so queries and mutations get their rows from
// these functions, and don't test the user themselves.
part of state

// To anyone who isn't part of it, a poll looks just like one that doesn't exist.
pub fn State.poll_for(self, user_id: Str, id: Str) -> Poll {
  claim succeeds == @is_part_of(user_id, id)
  claim if succeeds { identical(@polls.row(id), some(result)) }

  if @polls.get(id) is some(found) and found.guests.has(user_id) { return found }
  fail calls.not_found("There's no such poll, or you aren't part of it.")
}

// Each is paired with its id, and the newest is first.
pub fn State.polls_of(self, user_id: Str) -> List<(Text, Poll)> {
  @polls.all_with_key(it => it.guest, user_id).reversed().to_list()
}

pub fn State.organized_poll(self, user_id: Str, id: Str) -> Poll {
  found = @poll_for(user_id, id)
  if found.organizer_id != user_id {
    fail calls.forbidden("Only the poll's organizer can do that.")
  }

  found
}

pub fn State.meeting_for(self, user_id: Str, id: Str) -> Meeting? {
  claim if succeeds { @is_part_of(user_id, id) }

  _ = @poll_for(user_id, id)
  @meetings.get(id)
}

// This is the only way to read a subject.
pub fn State.topic_for(self, user_id: Str, id: Str) -> Topic {
  claim succeeds == @is_part_of(user_id, id)

  _ = @poll_for(user_id, id)
  stored = @topics.get(id) else panic("a poll is saved with its topic")
  stored.read(private_rows.read_as(id)) else panic("a topic's owner is its poll")
}

// The other open polls that have any of this one's people. Only those that the user is part of are
// named.
pub fn State.rivals_for(self, user_id: Str, id: Str, asking: Poll, now: Moment) -> List<Rival> {
  var ids = Set<Text>()
  for person_id, _ in asking.guests {
    for row in @polls.all_with_key(it => it.guest_while_open, person_id) { ids.add(row.key()) }
  }

  var found = List<Rival>()
  for other_id in ids {
    other = @polls.get(other_id) else panic("the index has just given its id")
    if other_id == id or not other.shares_hours_with(asking) { continue }

    // A time is lost once the user knows that a required person is booked then, even if they
    // haven't answered for it.
    required = other.required_people()
    free_starts = other.starts.filter(start => {
      not @booked_people_for(user_id, other.span(start)).any(it => required.has(it))
    })

    times = free_starts.map(start => @turnout(other, start))
    found.push(Rival(@link_for(user_id, other_id), required, times, now))
  }

  found
}

// Who is booked during `span`, going only by the user's own polls. If a warning went by the others
// too, anyone could start a poll for each colleague, and read off who is in a hidden meeting.
fn State.booked_people_for(self, user_id: Str, span: Span) -> List<Text> {
  @meetings_during(span)
    .filter(((id, _)) => @polls.read(id, it => it.guests.has(user_id)) == true)
    .flat_map(((_, booked)) => booked.attendees)
}

fn State.link_for(self, user_id: Str, id: Str) -> PollLink? {
  claim (result is not none) == @is_part_of(user_id, id)

  about = @topic_for(user_id, id) catch _ { return none }
  PollLink { id, subject: about.subject }
}

spec fn State.is_part_of(self, user_id: Str, id: Str) -> Bool {
  @polls.row(id) is some(saved) and saved.guests.has(user_id)
}
