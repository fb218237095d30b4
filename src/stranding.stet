// A poll is stranded while it's open and its page shows no workable time. Its organizer is mailed
// when a booking does that. Whoever booked may not be part of that poll, so nothing here tells the
// mutation what it found.
part of state

// Saves a meeting that has just been booked, joined or moved, as `news` says. The organizer of each
// poll that this strands is mailed.
pub fn State.save_booking(edit self, edit tx: Tx, id: Str, take booked: Meeting, news: News) {
  before = copy self
  if news == :booked { @book(id, booked) } else { @put_meeting(id, booked) }
  @tell_stranded(before, edit tx, Cause { poll_id: id, news })
}

// `before` is the store as it was before the meeting of `cause` was booked, joined or moved.
pub fn State.tell_stranded(self, before: State, edit tx: Tx, cause: Cause) {
  proved require @differs_only_in(cause.poll_id, before)

  // The booking goes through, whatever this finds.
  claim succeeds

  claim before notices.tell_stranded(_, id, organizer_id, _) {
    @has_lost_last_time(id, before, old tx.now) and @polls.row(id)?.organizer_id == organizer_id
  }

  claim every id: Text {
    if @has_lost_last_time(id, before, old tx.now) { notices.tell_stranded(poll_id: id) called }
  }

  for (id, organizer_id) in @stranded_by(cause.poll_id, before, tx.now) {
    notices.tell_stranded(edit tx, id, organizer_id, cause)
  }
}

// Gives the id and the organizer of each poll that has lost its last workable time to this meeting.
fn State.stranded_by(self, meeting_id: Str, before: State, now: Moment) -> List<(Text, Text)> {
  proved require @differs_only_in(meeting_id, before)
  claim every id: Text {
    result.any(it => it.0 == id) == @has_lost_last_time(id, before, now)
  }

  claim every (id, organizer_id) in result { @polls.row(id)?.organizer_id == organizer_id }

  booked = @meetings.get(meeting_id) else return []
  @open_polls_of(booked.attendees).filter_map(id => {
    other = try @polls.get(id)
    is_lost = other.starts.any(start => other.span(start).overlaps(booked.span()))
      and before.has_workable_time(id, other, now)
      and not @has_workable_time(id, other, now)
    if is_lost { (id, other.organizer_id) } else { none }
  })
}

// A poll could regain a time and lose it again while its mail waits, and the mail would then blame
// the wrong thing. So each change that can end a stranding calls this, or the next function.
pub fn State.drop_stranding_mail_if_outdated(self, edit tx: Tx, id: Str) {
  if notices.has_stranding(tx, id) and not @is_stranded(id, tx.now) {
    notices.drop_stranding(edit tx, id)
  }
}

pub fn State.drop_stranding_mail_outdated_by_freeing(self, edit tx: Tx, people: [Text]) {
  for id in @open_polls_of(people) { @drop_stranding_mail_if_outdated(edit tx, id) }
}

pub fn State.is_stranded(self, id: Str, now: Moment) -> Bool {
  claim result
    == (@polls.row(id) is some(asking)
      and asking.status == :open
      and not @shows_workable_time(id, asking, now))

  @polls.get(id) is some(asking)
    and asking.status == :open
    and not @has_workable_time(id, asking, now)
}

fn State.has_workable_time(self, id: Str, asking: Poll, now: Moment) -> Bool {
  claim result == @shows_workable_time(id, asking, now)

  asking.starts.any(start => @turnout(id, asking, start).verdict(now).is_workable)
}

// ## For proofs

// ranking.stet proves that a poll's page goes by the same test.
spec fn State.shows_workable_time(self, id: Str, asking: Poll, now: Moment) -> Bool {
  any start in asking.starts { now < start and @could_close(id, asking, start, blank: :yes) }
}

spec fn State.has_lost_last_time(self, id: Str, before: State, now: Moment) -> Bool {
  @polls.row(id) is some(asking)
    and asking.status == :open
    and before.shows_workable_time(id, asking, now)
    and not @shows_workable_time(id, asking, now)
}

// Whether no meeting has changed but that of the poll `id`.
spec fn State.differs_only_in(self, id: Text, before: State) -> Bool {
  every other_id: Text {
    other_id == id or identical(@meetings.row(other_id), before.meetings.row(other_id))
  }
}

// Whether a poll has a workable time depends on nothing else in the store.
pub spec fn State.has_same_meetings_as(self, other: State) -> Bool {
  every id: Text { identical(@meetings.row(id), other.meetings.row(id)) }
}
