// For proofs: what each reader should be warned of, said slowly and plainly. rivals.stet is proved
// to agree, so don't share code with it.
import ../share/schedule { Answer, Span }
import ./poll { Poll }
import ./rivals { Loss }
import ./state { State }

// The hours and the people that closing, joining or moving would take. A move also frees a meeting.
pub data Reservation { span: Span, people: List<Text>, freed: Text? }

pub spec fn Reservation.is_from(self, asking: Poll, start: Moment) -> Bool {
  asking.starts.has(start)
    and @span == asking.span(start)
    and every id in @people { asking.guests.has(id) }
}

pub spec data Viewpoint { db: State, reader_id: Text, now: Moment }

// Whether some open poll other than `id` would suffer this loss. `named` is that poll's id if the
// reader is part of it, and otherwise none.
pub spec fn Viewpoint.should_warn(
  self,
  id: Str,
  taken: Reservation,
  loss: Loss,
  named: Text?,
) -> Bool {
  any other_id: Text {
    other_id != id and named == @name_for(other_id) and @loss_to(other_id, taken) == loss
  }
}

pub spec fn Viewpoint.name_for(self, id: Text) -> Text? {
  if @db.is_part_of(@reader_id, id) { id } else { none }
}

pub spec fn Viewpoint.loss_to(self, id: Str, taken: Reservation) -> Loss? {
  other = try @db.saved_poll(id)
  if other.status != :open { return none }
  if @loses_last_time(other, :yes, taken) { return :last_workable_time }
  if @loses_last_time(other, :no, taken) { return :last_agreed_time }
  none
}

// Whether the poll has a time to close on, and would have none. `blank` stands in for an answer
// that hasn't been given.
pub spec fn Viewpoint.loses_last_time(
  self,
  other: Poll,
  blank: Answer,
  taken: Reservation,
) -> Bool {
  (any start in other.starts { @now < start and @is_closable(other, start, blank) })
    and not any start in other.starts {
      @now < start and @stays_closable(other, start, blank, taken)
    }
}

pub spec fn Viewpoint.is_closable(self, other: Poll, start: Moment, blank: Answer) -> Bool {
  are_enough(other, id => @seems_able(other, id, start, blank, freed: none))
}

pub spec fn Viewpoint.stays_closable(
  self,
  other: Poll,
  start: Moment,
  blank: Answer,
  taken: Reservation,
) -> Bool {
  are_enough(other, id => {
    @seems_able(other, id, start, blank, taken.freed)
      and not (taken.people.has(id) and other.span(start).overlaps(taken.span))
  })
}

spec fn are_enough(other: Poll, comes: fn(Text) -> Bool) -> Bool {
  (any id, _ in other.guests { comes(id) })
    and every id, guest in other.guests { comes(id) or not guest.is_required }
}

spec fn Viewpoint.seems_able(
  self,
  other: Poll,
  id: Str,
  start: Moment,
  blank: Answer,
  freed: Text?,
) -> Bool {
  (other.answer_of(id, start) else blank) != :no
    and not @db.seems_busy(@reader_id, other, id, start, freed)
}
