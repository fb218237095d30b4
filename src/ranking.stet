// Putting a poll's times in order, from best to worst.
import ../share/turnout { Turnout, Verdict }
import ./decisions { Plan }
import ./losses { Viewpoint }
import ./meeting { Meeting }
import ./poll { Poll }
import ./rivals { Loss, Rival, has_loser, has_warning }
import ./state { State }

// One of the times that a poll is asking about, as things stand.
pub data Candidate { turnout: Turnout, verdict: Verdict, plan: Plan }

// Returns them earliest first.
pub fn candidates(
  db: State,
  user_id: Str,
  id: Str,
  asking: Poll,
  booked: Meeting?,
  others: [Rival],
  now: Moment,
) -> List<Candidate> {
  proved require db.shows(user_id, id, asking)
  proved require rivals.are_rivals_of(
    others,
    db.seen_by(user_id, now),
    asking,
    asking.freed_by_booking(id),
  )
  claim every time in result { time.is_true_of(db.seen_by(user_id, now), id, asking) }
  claim result.map(it => it.plan.start) == asking.choices(booked).sorted()

  asking.choices(booked)
    .sorted()
    .map(start => candidate_at(db, user_id, id, asking, start, others, now))
}

fn candidate_at(
  db: State,
  user_id: Str,
  id: Str,
  asking: Poll,
  start: Moment,
  others: [Rival],
  now: Moment,
) -> Candidate {
  proved require db.shows(user_id, id, asking)
  proved require asking.starts.has(start)
  proved require rivals.are_rivals_of(
    others,
    db.seen_by(user_id, now),
    asking,
    asking.freed_by_booking(id),
  )
  claim result.plan.start == start and result.is_true_of(db.seen_by(user_id, now), id, asking)

  expected = db.turnout_for(user_id, id, asking, start)
  verdict = expected.verdict(now)
  prove (verdict == :agreed) == (now < start and db.could_close(id, asking, start, blank: :no))
  prove verdict.is_workable == (now < start and db.could_close(id, asking, start, blank: :yes))
  prove every person_id: Text {
    expected.attendees().has(person_id) == db.could_come(id, asking, person_id, start, blank: :no)
  }

  plan = decisions.plan_for(id, expected, asking.freed_by_booking(id), others, now)
  spec taken = rivals.reservation_for(expected, asking.freed_by_booking(id))
  prove every loss: Loss {
    every named: Text? {
      has_warning(plan.warnings, loss, named)
        == (verdict.is_workable and has_loser(others, id, taken, loss, named))
    }
  }

  proof rivals.rivals_are_enough(others, db.seen_by(user_id, now), id, asking, start, taken)
  Candidate { turnout: expected, verdict, plan }
}

// Returns the starts of the workable times.
pub fn best_first(times: [Candidate]) -> List<Moment> {
  claim every start: Moment {
    result.has(start) == any time in times { time.plan.start == start and time.verdict.is_workable }
  }

  // If the poll could close at all, it could close on the time that's ranked first.
  claim if times.any(it => it.verdict == :agreed) {
    any time in times {
      result.first() == time.plan.start and time.verdict == :agreed
    }
  }

  times.filter(it => it.verdict.is_workable).map(drawbacks).sorted().map(it => it.start)
}

// These are compared in order, and less is better.
data Drawbacks {
  is_waiting: Bool,
  not_coming: Int,
  required_if_necessary: Int,
  optional_if_necessary: Int,
  strands_another_poll: Bool,
  delays_another_poll: Bool,
  start: Moment,
}

Drawbacks is Ordered

fn drawbacks(candidate: Candidate) -> Drawbacks {
  (replies, warnings) = (candidate.turnout.replies[..], candidate.plan.warnings[..])
  reluctant = replies.filter(it => it.can_come() and it.answer == :if_necessary)
  Drawbacks {
    is_waiting: candidate.verdict == :waiting,
    not_coming: replies.count(it => not it.can_come()),
    required_if_necessary: reluctant.count(it => it.is_required),
    optional_if_necessary: reluctant.count(it => not it.is_required),
    strands_another_poll: warnings.any(it => it.loss == :last_workable_time),
    delays_another_poll: warnings.any(it => it.loss == :last_agreed_time),
    start: candidate.plan.start,
  }
}

// ## For proofs

// Whether all that this says follows from what's saved, as bookings.stet and losses.stet define it.
pub spec fn Candidate.is_true_of(self, seen: Viewpoint, id: Str, asking: Poll) -> Bool {
  (db, start) = (seen.db, @plan.start)
  has_right_verdict = (@verdict == :agreed)
      == (seen.now < start and db.could_close(id, asking, start, blank: :no))
    and @verdict.is_workable
      == (seen.now < start and db.could_close(id, asking, start, blank: :yes))
    and (@verdict == :passed) == (start <= seen.now)

  has_right_attendees = every person_id: Text {
    @plan.attendees.has(person_id) == db.could_come(id, asking, person_id, start, blank: :no)
  }

  has_right_warnings = every loss: Loss {
    every named: Text? {
      has_warning(@plan.warnings, loss, named)
        == (@verdict.is_workable
          and seen.should_warn(
            id,
            rivals.reservation_for(@turnout, asking.freed_by_booking(id)),
            loss,
            named,
          ))
    }
  }

  @plan.poll_id == id
    and db.is_turnout_of(@turnout, id, asking, start)
    and has_right_verdict
    and has_right_attendees
    and has_right_warnings
}
