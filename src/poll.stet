// A poll as it's saved, and the changes that can be made to one. These functions refuse what would
// be wrong whoever asked. access.stet says who may ask. `booked` is always the poll's own meeting.
import calls
import server/store
import ../share/schedule { Answer, Minutes, Span, max_guests, max_times }
import ../share/status { Status }
import ./meeting { Meeting }

pub data Guest { is_required: Bool, answers: Map<Moment, Answer> = Map() }

// A time is known by its start, and a poll's length never changes. So an answer from a screen
// that's out of date is still about the hours that the person saw.
pub data Poll {
  organizer_id: Text,
  minutes: Minutes,
  status: Status = :open,
  starts: List<Moment> = [],
  guests: Map<Text, Guest> = Map(),  // by user id, including the organizer
  // While it's canceled, the start of the meeting that it had, unless an older release canceled it.
  canceled_start: Moment? = none,
}

pub data PollIndexes { guest: store.Index<Text>, guest_while_open: store.Index<Text> }

pub PollIndexes is store.Indexes<Text, Poll> {
  fn add_keys(edit self, _id: Text, poll: Poll) {
    claim every id: Text {
      @guest.has(id) == (old @guest.has(id) or poll.guests.has(id))
    }

    claim every id: Text {
      @guest_while_open.has(id)
        == (old @guest_while_open.has(id) or (poll.status == :open and poll.guests.has(id)))
    }

    for person_id, _ in poll.guests {
      @guest.add(person_id)
      if poll.status == :open { @guest_while_open.add(person_id) }
    }
  }
}

pub fn Poll.required_people(self) -> List<Text> { @guests.filter((_, it) => it.is_required).keys() }

pub fn Poll.span(self, start: Moment) -> Span {
  claim result.start == start and result.end == start + @minutes * 60s

  Span(start, @minutes)
}

pub fn Poll.shares_hours_with(self, other: Poll) -> Bool {
  @starts.any(mine => other.starts.any(theirs => @span(mine).overlaps(other.span(theirs))))
}

pub fn Poll.answer_of(self, person_id: Str, start: Moment) -> Answer? {
  claim result
    == if @guests.get(person_id) is some(guest) { guest.answers.get(start) } else { none }

  (try @guests.get(person_id)).answers.get(start)
}

// Whether this person could still answer for this time, and hasn't.
pub fn Poll.awaits(self, person_id: Str, start: Moment, now: Moment) -> Bool {
  @starts.has(start) and now < start and @answer_of(person_id, start) is none
}

pub fn Poll.times_awaiting(self, person_id: Str, booked: Meeting?, now: Moment) -> Int {
  @choices(booked).count(start => @awaits(person_id, start, now))
}

pub fn Poll.is_asking(self, booked: Meeting?, now: Moment) -> Bool {
  @status.is_asking(booked?.is_searching(now) == true)
}

// Its times, other than the one that's booked.
pub fn Poll.choices(self, booked: Meeting?) -> List<Moment> {
  @starts.filter(start => start != booked?.start)
}

// Booking one of a closed poll's other times is a move, which frees its meeting.
pub fn Poll.freed_by_booking(self, id: Str) -> Text? {
  // The warnings and their claims both call this, so only this claim would notice a mistake in it.
  claim (result == id) == (@status == :closed) and (result is none) == (@status != :closed)

  if @status == :closed { id } else { none }
}

pub fn Poll.check_is_not_canceled(self) {
  if @status == :canceled { fail calls.invalid("This poll has been canceled.") }
}

pub fn Poll.check_is_asking(self, booked: Meeting?, now: Moment) {
  @check_is_not_canceled()
  if not @is_asking(booked, now) {
    fail calls.invalid("This poll has closed, and its meeting is booked.")
  }
}

pub fn Poll.check_offers(self, start: Moment, booked: Meeting?, now: Moment) {
  @check_is_asking(booked, now)
  if start == booked?.start {
    fail calls.invalid("The meeting is already booked for that time.")
  }

  if not @starts.has(start) { fail calls.invalid("That time is no longer in the poll.") }
  if start <= now { fail calls.invalid("That time has already passed.") }
}

pub fn Poll.answer(
  edit self,
  person_id: Str,
  start: Moment,
  answer: Answer,
  booked: Meeting?,
  now: Moment,
) {
  require @guests.has(person_id)

  @check_offers(start, booked, now)
  @guests[person_id].answers[start] = answer
}

// The booked time is only answered by joining, declining or dropping out.
pub fn Poll.answer_for(edit self, booked: Meeting, person_id: Str, answer: Answer) {
  require @guests.has(person_id)
  claim @differs_only_in_answers_of(person_id, old self)
  claim every at: Moment {
    @answer_of(person_id, at)
      == if at == booked.start { some(answer) } else { (old self).answer_of(person_id, at) }
  }

  @guests[person_id].answers[booked.start] = answer
}

// This catches a slip in a typed year.
const furthest_ahead = 5 * 365 * 24h

pub fn Poll.invite(edit self, person_id: Str, is_required: Bool) {
  if @guests.has(person_id) { fail calls.invalid("That person is already invited.") }
  if @guests.size >= max_guests {
    fail calls.invalid("A poll can have up to {max_guests} people.")
  }

  @guests[person_id] = Guest { is_required }
}

pub fn Poll.set_required(edit self, person_id: Str, is_required: Bool) {
  if not @guests.has(person_id) { fail calls.invalid("That person is no longer invited.") }
  @guests[person_id].is_required = is_required
}

pub fn Poll.remove_guest(edit self, person_id: Str) {
  claim identical(self, Poll { ..old self, guests: @guests })
  claim if succeeds {
    not @guests.has(person_id) and every id: Text {
      id == person_id or identical(@guests.get(id), (old @guests).get(id))
    }
  }

  if person_id == @organizer_id { fail calls.invalid("The organizer can't be removed.") }
  @guests.retain((id, _) => id != person_id)
}

// An organizer who has to be there is taken to say yes to what they propose.
pub fn Poll.propose(edit self, start: Moment, now: Moment) {
  if start <= now {
    fail calls.invalid("A time that has already passed can't be proposed.")
  }

  if start > now + furthest_ahead { fail calls.invalid("Propose times in the next five years.") }
  if start.round_down(1m) != start { fail calls.invalid("A time has to start on a whole minute.") }
  if @starts.has(start) { fail calls.invalid("That time is already in the poll.") }
  if @starts.size >= max_times {
    fail calls.invalid("A poll can have up to {max_times} times.")
  }

  @starts.push(start)
  if edit @guests.get(@organizer_id) is some(organizer) and organizer.is_required {
    organizer.answers[start] = :yes
  }
}

pub fn Poll.withdraw(edit self, start: Moment, booked: Meeting?) {
  if start == booked?.start { fail calls.invalid("The booked time can't be removed.") }
  if @starts == [start] {
    fail calls.invalid("A poll needs at least one time, so add another first.")
  }

  @starts.retain(it => it != start)
  for person_id in @guests.keys() {
    invariant every id, guest in @guests {
      (old @guests).get(id) is some(was) and guest.lacks_at_most(start, was)
    }

    invariant every id, was in old @guests { @guests.get(id)?.is_required == was.is_required }

    @guests[person_id].answers.swap_remove(start)
  }
}

// ## For proofs

pub spec fn Poll.is_new_from(self, user_id: Str) -> Bool {
  @organizer_id == user_id
    and @status == :open
    and every id, guest in @guests { id == user_id or guest.answers.is_empty() }
}

pub spec fn Poll.differs_only_in_answers_of(self, user_id: Str, other: Poll) -> Bool {
  identical(self, Poll { ..other, guests: @guests })
    and @guests.get(user_id)?.is_required == other.guests.get(user_id)?.is_required
    and every id: Text {
      id == user_id or identical(@guests.get(id), other.guests.get(id))
    }
}

spec fn Guest.lacks_at_most(self, start: Moment, was: Guest) -> Bool {
  every at: Moment {
    @answers.get(at) == was.answers.get(at) or (at == start and not @answers.has(at))
  }
}
