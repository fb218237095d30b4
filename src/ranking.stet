// Putting a poll's times in order, from best to worst.
import ../share/turnout { Turnout, Verdict }
import ./closing { Plan }
import ./poll { Poll }
import ./rivals { Rival }
import ./state { State }

// One of an open poll's times, as things stand.
pub data Candidate { turnout: Turnout, verdict: Verdict, plan: Plan }

// Returns them earliest first.
pub fn candidates(db: State, user_id: Str, id: Str, asking: Poll, now: Moment) -> List<Candidate> {
  proved require db.shows(user_id, id, asking)

  if asking.status != :open { return [] }
  others = db.rivals_for(user_id, id, asking, now)
  asking.starts.sorted().map(start => candidate_at(db, user_id, id, asking, start, others, now))
}

fn candidate_at(
  db: State,
  user_id: Str,
  id: Str,
  asking: Poll,
  start: Moment,
  others: [Rival],
  now: Moment,
) -> Candidate {
  proved require db.shows(user_id, id, asking)
  claim result.plan.poll_id == id and result.plan.start == start
  claim (result.verdict == :agreed) == (now < start and db.could_close(asking, start, blank: :no))
  claim result.verdict.is_workable == (now < start and db.could_close(asking, start, blank: :yes))
  claim every person_id: Text {
    result.plan.attendees.has(person_id) == db.could_come(asking, person_id, start, blank: :no)
  }

  expected = db.turnout_for(user_id, id, asking, start)
  plan = closing.plan_for(id, expected, others, now)
  Candidate { turnout: expected, verdict: expected.verdict(now), plan }
}

// Returns the starts of the workable times.
pub fn best_first(times: [Candidate]) -> List<Moment> {
  times.filter(it => it.verdict.is_workable).map(drawbacks).sorted().map(it => it.start)
}

// These are compared in order, and less is better.
data Drawbacks {
  is_waiting: Bool,
  not_coming: Int,
  required_if_necessary: Int,
  optional_if_necessary: Int,
  strands_another_poll: Bool,
  delays_another_poll: Bool,
  start: Moment,
}

Drawbacks is Ordered

fn drawbacks(candidate: Candidate) -> Drawbacks {
  (replies, warnings) = (candidate.turnout.replies[..], candidate.plan.warnings[..])
  reluctant = replies.filter(it => it.can_come() and it.answer == :if_necessary)
  Drawbacks {
    is_waiting: candidate.verdict == :waiting,
    not_coming: replies.count(it => not it.can_come()),
    required_if_necessary: reluctant.count(it => it.is_required),
    optional_if_necessary: reluctant.count(it => not it.is_required),
    strands_another_poll: warnings.any(it => it.loss == :last_workable_time),
    delays_another_poll: warnings.any(it => it.loss == :last_agreed_time),
    start: candidate.plan.start,
  }
}
