// Finding meetings by their hours. Each comes paired with its poll's id. These look at everyone's
// meetings, so it's up to their callers what a reader learns.
part of state

fn State.meetings_during(self, span: Span) -> List<(Text, Meeting)> {
  claim every (id, found) in result {
    identical(@meetings.row(id), some(found)) and found.span().overlaps(span)
  }

  claim every id: Text {
    if @meetings.row(id) is some(saved) and saved.span().overlaps(span) {
      result.any(it => it.0 == id)
    }
  }

  // A short one that starts a whole hour before is left out, since back-to-back meetings are
  // common.
  var nearby = @meetings_starting(
    short_from: span.start - (short_minutes * 1m - 1us),
    long_from: span.start - max_minutes * 1m,
    through: span.end - 1us,
  )
  nearby.retain(it => it.1.span().overlaps(span))
  nearby
}

fn State.meetings_starting_at(self, start: Moment) -> List<(Text, Meeting)> {
  claim every (id, found) in result {
    identical(@meetings.row(id), some(found)) and found.start == start
  }

  claim every id: Text {
    if @meetings.row(id) is some(saved) and saved.start == start { result.any(it => it.0 == id) }
  }

  @meetings_starting(short_from: start, long_from: start, through: start)
    .filter(it => it.1.start == start)
}

// Short and long meetings each have an index (meeting.stet), and only this function reads them.
fn State.meetings_starting(
  self,
  short_from: Moment,
  long_from: Moment,
  through: Moment,
) -> List<(Text, Meeting)> {
  claim every (id, found) in result { identical(@meetings.row(id), some(found)) }
  claim every id: Text {
    if @meetings.row(id) is some(saved)
        and saved.start >= (if saved.minutes <= short_minutes { short_from } else { long_from })
        and saved.start <= through {
      result.any(it => it.0 == id)
    }
  }

  var found = @meetings.all_by(it => it.short_start).from(short_from).through(through).to_list()
  prove every id: Text {
    if @meetings.row(id) is some(saved)
        and saved.minutes <= short_minutes
        and short_from <= saved.start <= through {
      found.any(it => it.0 == id)
    }
  }

  found.append(@meetings.all_by(it => it.long_start).from(long_from).through(through).to_list())
  found
}

// Every meeting that overlaps one of these spans, and others on those days. Some may come twice.
fn State.meetings_around(self, spans: [Span]) -> List<(Text, Meeting)> {
  claim @are_meetings_around(result, spans)

  by_day(spans).flat_map(day => @meetings_during(day))
}

// For each day, one span that covers all of those which start on it.
fn by_day(spans: [Span]) -> List<Span> {
  claim every span in spans {
    any day in result { day.start <= span.start and span.end <= day.end }
  }

  var days = Map<Moment, Span>()
  for span in spans {
    midnight = span.start.round_down(24h)
    so_far = days.get(midnight) else span
    days[midnight] = Span { start: min(so_far.start, span.start), end: max(so_far.end, span.end) }
  }

  days.values()
}

// ## For proofs

spec fn State.are_meetings_around(self, given: [(Text, Meeting)], spans: [Span]) -> Bool {
  (every (id, found) in given { identical(@meetings.row(id), some(found)) })
    and every span in spans {
      every id: Text {
        if @meetings.row(id) is some(saved) and saved.span().overlaps(span) {
          given.any(it => it.0 == id)
        }
      }
    }
}
