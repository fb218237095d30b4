// The meeting that a closed poll has booked.
import calls
import server/store
import ../share/schedule { Minutes, Span }

// A search for a new time is saved here, so that it goes with the meeting if that's canceled.
pub data Meeting {
  start: Moment,
  minutes: Minutes,
  attendees: List<Text>,
  has_search: Bool = false,  // This stays set if the search ends by the meeting's beginning.
}

pub fn Meeting.span(self) -> Span {
  claim result.start == @start and result.end == @start + @minutes * 60s

  Span(@start, @minutes)
}

pub fn Meeting.has_begun(self, now: Moment) -> Bool { @start <= now }

pub fn Meeting.is_searching(self, now: Moment) -> Bool { @has_search and not @has_begun(now) }

pub fn Meeting.is_over(self, now: Moment) -> Bool {
  // The rules and the code both call this, so only this claim would notice a mistake in it.
  claim result == (now >= @start + @minutes * 60s)

  @span().end <= now
}

pub fn Meeting.check_has_search(self) {
  if not @has_search {
    fail calls.invalid("This meeting isn't looking for a new time.")
  }
}

pub fn Meeting.add(edit self, person_id: Str) {
  claim identical(self, Meeting { ..old self, attendees: @attendees })
  claim every id: Text {
    @attendees.has(id) == (id == person_id or (old @attendees).has(id))
  }

  @attendees.push(person_id)
}

pub fn Meeting.free(edit self, person_id: Str) {
  claim identical(self, Meeting { ..old self, attendees: @attendees })
  claim every id: Text {
    @attendees.has(id) == (id != person_id and (old @attendees).has(id))
  }

  claim fails == @attendees.is_empty()

  @attendees.retain(it => it != person_id)
  if @attendees.is_empty() {
    fail calls.invalid("That would leave nobody in the meeting.")
  }
}

// Most meetings are short, and one of those can only overlap a time if it starts soon before. So
// they have an index of their own, in which a search needn't look back as far.
pub const short_minutes = 60

pub data MeetingIndexes { short_start: store.Index<Moment>, long_start: store.Index<Moment> }

pub MeetingIndexes is store.Indexes<Text, Meeting> {
  fn add_keys(edit self, _poll_id: Text, meeting: Meeting) {
    if meeting.minutes <= short_minutes {
      @short_start.add(meeting.start)
    } else {
      @long_start.add(meeting.start)
    }
  }
}
