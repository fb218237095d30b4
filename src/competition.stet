// Gathering a poll's rivals from the store, as far as one reader may know them. rivals.stet works
// out the warnings from those.
part of state

// The open polls that share people and hours with any of `own`, which may include those themselves.
// Only the ones that the user is part of are named.
pub fn State.rivals_for(self, user_id: Str, own: [(Text, Poll)], now: Moment) -> List<Rival> {
  proved require every (id, asking) in own { @shows(user_id, id, asking) }
  claim every (id, asking) in own {
    rivals.are_rivals_of(result, @seen_by(user_id, now), asking, freed: none)
      and rivals.are_rivals_of(result, @seen_by(user_id, now), asking, asking.freed_by_booking(id))
  }

  movable = own.filter_map(((id, asking)) => asking.freed_by_booking(id))
  others = @polls_competing_with(own)
  spans = upcoming_spans(others, now)
  meetings = @meetings_around(spans)
  diary = @diary_for(user_id, meetings, spans)
  others.map(((id, other)) => @rival_for(user_id, id, other, diary, movable, now))
}

fn upcoming_spans(others: [(Text, Poll)], now: Moment) -> List<Span> {
  claim every (_, other) in others {
    every start in other.starts { start <= now or result.has(other.span(start)) }
  }

  others.flat_map(((_, other)) => {
    other.starts.filter(start => now < start).map(start => other.span(start))
  })
}

fn State.diary_for(self, user_id: Str, meetings: [(Text, Meeting)], spans: [Span]) -> Diary {
  from meetings
  proved require @are_meetings_around(meetings, spans)
  claim every span in spans { @is_diary_for(result, user_id, span) }

  Diary(meetings, @poll_ids_of(user_id))
}

fn State.polls_competing_with(self, own: [(Text, Poll)]) -> List<(Text, Poll)> {
  claim every (id, other) in result {
    identical(@polls.row(id), some(other)) and other.status == :open
  }

  claim every (_, asking) in own {
    every id: Text {
      if @competes(asking, id) { result.any(it => it.0 == id) }
    }
  }

  @open_polls_of(guests_of(own)).filter_map(id => {
    other = @polls.get(id) else panic("the index has just given its id")
    if own.any(((_, asking)) => other.shares_hours_with(asking)) { (id, other) } else { none }
  })
}

fn guests_of(own: [(Text, Poll)]) -> List<Text> {
  claim every (_, asking) in own {
    every person_id, _ in asking.guests { result.has(person_id) }
  }

  Set.of(own.flat_map(((_, asking)) => asking.guests.keys())).into_list()
}

fn State.open_polls_of(self, people: [Text]) -> List<Text> {
  claim every id: Text {
    result.has(id) == any person_id in people { @is_open_to(person_id, id) }
  }

  var ids = Set<Text>()
  for at, person_id in people {
    invariant every id: Text {
      ids.has(id) == any done in people[..at] { @is_open_to(done, id) }
    }

    theirs = @polls.all_with_key(it => it.guest_while_open, person_id).keys()
    prove every id: Text { theirs.has(id) == @is_open_to(person_id, id) }
    for id in theirs { ids.add(id) }
  }

  ids.into_list()
}

fn State.rival_for(
  self,
  user_id: Str,
  id: Str,
  other: Poll,
  diary: Diary,
  movable: [Text],
  now: Moment,
) -> Rival {
  proved require identical(@polls.row(id), some(other)) and other.status == :open
  proved require every start in other.starts {
    if now < start { @is_diary_for(diary, user_id, other.span(start)) }
  }

  claim result.stands_for(@seen_by(user_id, now), id, freed: none)
  claim every freed in movable { result.stands_for(@seen_by(user_id, now), id, freed) }

  upcoming = other.starts.filter(start => now < start)
  times =
    upcoming.map(start => RivalTime { start, busy: @busy_guests_for(user_id, diary, other, start) })

  made = Rival(id, @link_for(user_id, id), other, times, movable)
  proof made.keeps_enough(@seen_by(user_id, now), id, other, times, freed: none)
  prove every freed in movable { made.stands_for(@seen_by(user_id, now), id, freed) } by {
    made.keeps_enough(@seen_by(user_id, now), id, other, times, freed)
  }

  made
}

fn State.busy_guests_for(
  self,
  user_id: Str,
  diary: Diary,
  asking: Poll,
  start: Moment,
) -> Map<Text, List<Text>> {
  proved require @is_diary_for(diary, user_id, asking.span(start))
  claim every person_id, _ in asking.guests {
    every id: Text {
      (result.get(person_id)?.has(id) == true)
        == @seems_to_book(user_id, id, asking, person_id, start)
    }
  }

  span = asking.span(start)
  var busy = Map<Text, List<Text>>()
  for person_id, guest in asking.guests {
    invariant every done: Text {
      every id: Text {
        (busy.get(done)?.has(id) == true)
          == (asking.guests.has(done)
            and not _rest.has(done)
            and @seems_to_book(user_id, id, asking, done, start))
      }
    }

    ids = diary.meetings_of(person_id, span, accepts(guest.answers.get(start)))
    if not ids.is_empty() { busy[person_id] = ids }
  }

  busy
}

fn State.link_for(self, user_id: Str, id: Str) -> PollLink? {
  claim (result is not none) == @is_part_of(user_id, id)
  claim if result is some(link) { link.id == id }

  about = @topic_for(user_id, id) catch _ { return none }
  PollLink { id, subject: about.subject }
}

// ## For proofs

pub spec fn State.seen_by(self, reader_id: Text, now: Moment) -> Viewpoint {
  Viewpoint { db: self, reader_id, now }
}

// A meeting that's hidden from the user only shows through an answer that it suspends.
pub spec fn State.seems_to_book(
  self,
  user_id: Str,
  id: Str,
  other: Poll,
  person_id: Str,
  start: Moment,
) -> Bool {
  @suspends(id, other, person_id, start)
    or (@is_part_of(user_id, id) and @books(id, person_id, other.span(start)))
}

// Whether the diary has all that the user may count during this span, and nothing else.
spec fn State.is_diary_for(self, diary: Diary, user_id: Str, span: Span) -> Bool {
  every id: Text {
    every person_id: Text {
      every has_accepted: Bool {
        diary.shows(id, person_id, span, has_accepted)
          == (@books(id, person_id, span) and (has_accepted or @is_part_of(user_id, id)))
      }
    }
  }
}

pub spec fn State.seems_busy(
  self,
  user_id: Str,
  other: Poll,
  person_id: Str,
  start: Moment,
  freed: Text?,
) -> Bool {
  any id: Text {
    id != freed and @seems_to_book(user_id, id, other, person_id, start)
  }
}

pub spec fn State.competes(self, asking: Poll, id: Str) -> Bool {
  @polls.row(id) is some(other)
    and other.shares_hours_with(asking)
    and any person_id, _ in asking.guests { @is_open_to(person_id, id) }
}

spec fn State.is_open_to(self, person_id: Str, id: Str) -> Bool {
  @polls.row(id) is some(saved) and saved.status == :open and saved.guests.has(person_id)
}
