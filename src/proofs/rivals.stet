// Why the warnings that rivals.stet works out are the ones that losses.stet asks for.
part of rivals

// ## A Rival keeps enough of its poll

// These two are `Rival.loss` and `Options.are_lost` with a list, since a proof can't build a Set.
spec fn Rival.loss_from(self, taken: Reservation) -> Loss? {
  left = try @prospects(taken.freed)
  if not @as_is.workable.spans.is_empty() and left.workable.are_lost_to(taken) {
    return :last_workable_time
  }

  if not @as_is.agreed.spans.is_empty() and left.agreed.are_lost_to(taken) {
    return :last_agreed_time
  }

  none
}

spec fn Options.are_lost_to(self, taken: Reservation) -> Bool {
  @spans.all(it => it.overlaps(taken.span))
    and (@required.any(id => taken.people.has(id)) or @people.all(id => taken.people.has(id)))
}

spec fn Rival.prospects(self, freed: Text?) -> Prospects? {
  if freed is some(id) { @without.get(id) } else { @as_is }
}

spec fn Rival.sums_up(self, other: Poll, times: [RivalTime], freed: Text?) -> Bool {
  @prospects(freed) is some(left)
    and left.workable.sums_up(other, times, :yes, freed)
    and left.agreed.sums_up(other, times, :no, freed)
}

spec fn Options.sums_up(
  self,
  other: Poll,
  times: [RivalTime],
  blank: Answer,
  freed: Text?,
) -> Bool {
  has_only_options = every span in @spans {
    any time in times {
      time.is_option(other, blank, freed) and other.span(time.start) == span
    }
  }

  has_all_options = every time in times {
    if time.is_option(other, blank, freed) { @spans.has(other.span(time.start)) }
  }

  has_their_people = every id: Text {
    @required.has(id) == (other.guests.get(id)?.is_required == true)
      and @people.has(id)
        == (other.guests.has(id) and any time in times {
          time.is_option(other, blank, freed) and time.suits(other, id, blank, freed)
        })
  }

  has_only_options and has_all_options and has_their_people
}

spec fn RivalTime.survives(self, other: Poll, blank: Answer, taken: Reservation) -> Bool {
  @is_option(other, blank, taken.freed)
    and if other.span(@start).overlaps(taken.span) {
      (every id, guest in other.guests { not (guest.is_required and taken.people.has(id)) })
        and any id, _ in other.guests {
          @suits(other, id, blank, taken.freed) and not taken.people.has(id)
        }
    }
}

spec fn loses_all(other: Poll, times: [RivalTime], blank: Answer, taken: Reservation) -> Bool {
  (any time in times { time.is_option(other, blank, freed: none) })
    and not any time in times { time.survives(other, blank, taken) }
}

proof fn summary_has_times(made: Options, other: Poll, times: [RivalTime], blank: Answer) {
  require made.sums_up(other, times, blank, freed: none)
  claim made.spans.is_empty() == not any time in times { time.is_option(other, blank, freed: none) }

  if not made.spans.is_empty() { prove made.spans.has(made.spans[0]) }
}

proof fn summary_is_enough(
  made: Options,
  other: Poll,
  times: [RivalTime],
  blank: Answer,
  taken: Reservation,
) {
  require made.sums_up(other, times, blank, taken.freed)
  claim made.are_lost_to(taken) == not any time in times { time.survives(other, blank, taken) }

  prove every time in times {
    if made.are_lost_to(taken) and time.is_option(other, blank, taken.freed) {
      other.span(time.start).overlaps(taken.span) and not time.survives(other, blank, taken)
    }
  }
}

spec fn are_times_of(times: [RivalTime], seen: Viewpoint, other: Poll) -> Bool {
  times.map(it => it.start) == other.starts.filter(start => seen.now < start)
    and every time in times {
      every person_id, _ in other.guests {
        every id: Text {
          (time.busy.get(person_id)?.has(id) == true)
            == seen.db.seems_to_book(seen.reader_id, id, other, person_id, time.start)
        }
      }
    }
}

proof fn busy_people_agree(seen: Viewpoint, other: Poll, times: [RivalTime], freed: Text?) {
  require are_times_of(times, seen, other)
  claim every time in times {
    every id, _ in other.guests {
      time.is_busy(id, freed) == seen.db.seems_busy(seen.reader_id, other, id, time.start, freed)
    }
  }
}

proof fn times_are_enough(
  seen: Viewpoint,
  other: Poll,
  times: [RivalTime],
  blank: Answer,
  taken: Reservation,
) {
  require are_times_of(times, seen, other)
  claim loses_all(other, times, blank, taken) == seen.loses_last_time(other, blank, taken)

  proof busy_people_agree(seen, other, times, none)
  proof busy_people_agree(seen, other, times, taken.freed)
  prove every time in times { other.starts.has(time.start) and seen.now < time.start }
  prove every start in other.starts {
    start <= seen.now or any time in times { time.start == start }
  }

  prove every time in times {
    time.is_option(other, blank, freed: none) == seen.is_closable(other, time.start, blank)
  }

  prove every time in times {
    time.survives(other, blank, taken) == seen.stays_closable(other, time.start, blank, taken)
  }
}

pub proof fn Rival.keeps_enough(
  self,
  seen: Viewpoint,
  id: Str,
  other: Poll,
  times: [RivalTime],
  freed: Text?,
) {
  require identical(seen.db.saved_poll(id), some(other)) and other.status == :open
  require are_times_of(times, seen, other)
  require @sums_up(other, times, freed: none) and @sums_up(other, times, freed)
  claim every taken: Reservation {
    if taken.freed == freed { @loss_from(taken) == seen.loss_to(id, taken) }
  }

  left = @prospects(freed) else return
  proof summary_has_times(@as_is.workable, other, times, :yes)
  proof summary_has_times(@as_is.agreed, other, times, :no)
  prove every taken: Reservation {
    if taken.freed == freed { @loss_from(taken) == seen.loss_to(id, taken) }
  } by {
    summary_is_enough(left.workable, other, times, :yes, taken)
    summary_is_enough(left.agreed, other, times, :no, taken)
    times_are_enough(seen, other, times, :yes, taken)
    times_are_enough(seen, other, times, :no, taken)
  }
}

// ## A poll that shares no guest or no hour has nothing to lose

proof fn only_competitors_lose(
  seen: Viewpoint,
  asking: Poll,
  start: Moment,
  taken: Reservation,
  id: Str,
) {
  require taken.is_from(asking, start)
  claim seen.loss_to(id, taken) is none or seen.db.competes(asking, id)
}

pub proof fn rivals_are_enough(
  rivals: [Rival],
  seen: Viewpoint,
  id: Str,
  asking: Poll,
  start: Moment,
  taken: Reservation,
) {
  require are_rivals_of(rivals, seen, asking, taken.freed) and taken.is_from(asking, start)
  claim every loss: Loss {
    every named: Text? {
      has_loser(rivals, id, taken, loss, named) == seen.should_warn(id, taken, loss, named)
    }
  }

  prove every other_id: Text {
    seen.loss_to(other_id, taken) is none or seen.db.competes(asking, other_id)
  } by {
    only_competitors_lose(seen, asking, start, taken, other_id)
  }
}
