// The meeting that a closed poll has booked.
import calls
import server/store
import ../share/schedule { Minutes, Span }

pub data Meeting { start: Moment, minutes: Minutes, attendees: List<Text> }

pub fn Meeting.span(self) -> Span {
  claim result.start == @start and result.end == @start + @minutes * 60s

  Span(@start, @minutes)
}

pub fn Meeting.has_begun(self, now: Moment) -> Bool { @start <= now }

pub fn Meeting.is_over(self, now: Moment) -> Bool {
  // The rules and the code both call this, so only this claim would notice a mistake in it.
  claim result == (now >= @start + @minutes * 60s)

  @span().end <= now
}

pub fn Meeting.free(edit self, person_id: Str) {
  @attendees.retain(it => it != person_id)
  if @attendees.is_empty() {
    fail calls.invalid("That would leave nobody in the meeting.")
  }
}

pub data MeetingIndexes { start: store.Index<Moment> }

pub MeetingIndexes is store.Indexes<Text, Meeting> {
  fn add_keys(edit self, _poll_id: Text, meeting: Meeting) { @start.add(meeting.start) }
}
