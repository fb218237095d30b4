// A poll is stranded while it's open and its page shows no workable time. Its organizer is mailed
// when a booking does that. Whoever booked may not be part of that poll, so nothing here tells the
// mutation what it found.
part of state

// `before` is the store as it was before the meeting of `cause` was booked, joined or moved.
pub fn State.tell_stranded(self, before: State, edit tx: Tx, cause: Cause) {
  for (id, organizer_id) in @stranded_by(cause.poll_id, before, tx.now) {
    notices.tell_stranded(edit tx, id, organizer_id, cause)
  }
}

// Gives the id and the organizer of each poll that has lost its last workable time to this meeting.
fn State.stranded_by(self, meeting_id: Str, before: State, now: Moment) -> List<(Text, Text)> {
  booked = @meetings.get(meeting_id) else return []
  @open_polls_of(booked.attendees).filter_map(id => {
    other = try @polls.get(id)
    is_lost = other.starts.any(start => other.span(start).overlaps(booked.span()))
      and before.has_workable_time(id, other, now)
      and not @has_workable_time(id, other, now)
    if is_lost { (id, other.organizer_id) } else { none }
  })
}

// A poll could regain a time and lose it again while its mail waits, and the mail would then blame
// the wrong thing. So each change that can end a stranding calls this, or the next function.
pub fn State.drop_outdated_mail(self, edit tx: Tx, id: Str) {
  if notices.has_stranding(tx, id) and not @is_stranded(id, tx.now) {
    notices.drop_stranding(edit tx, id)
  }
}

pub fn State.drop_mail_outdated_by_freeing(self, edit tx: Tx, people: [Text]) {
  for id in @open_polls_of(people) { @drop_outdated_mail(edit tx, id) }
}

pub fn State.is_stranded(self, id: Str, now: Moment) -> Bool {
  @polls.get(id) is some(asking)
    and asking.status == :open
    and not @has_workable_time(id, asking, now)
}

fn State.has_workable_time(self, id: Str, asking: Poll, now: Moment) -> Bool {
  asking.starts.any(start => @turnout(id, asking, start).verdict(now).is_workable)
}
