// Proves how little a poll's page can tell its reader about the polls that they aren't part of.
// Nothing calls this code.
import calls
import server/backend { User }
import server/members { Members }
import ../share/schedule { Answer }
import ./attending { is_true_plan }
import ./decisions { Plan }
import ./losses { Reservation, Viewpoint }
import ./poll { Poll }
import ./poll_page { PollPage }
import ./ranking { Candidate }
import ./rivals { Loss, has_warning, reservation_for }
import ./state { State }

// Take two stores in which the user's own polls are the same, and have the same answers suspended.
// Whoever is in their other polls and meetings, a page agrees in both, or gets the same refusal.
// A search's warnings look ahead, so there the same answers must also stay suspended once it moves.
pub fn hidden_guests_change_no_page(
  a: State,
  b: State,
  accounts: Members,
  user: User,
  now: Moment,
  id: Text,
) -> ProofOnly<Bool> fails nothing {
  proved require a.has_same_polls_for(user.id, b)
  proved require if a.saved_meeting(id) is some(booked)
      and booked.has_search
      and now < booked.start {
    a.would_suspend_alike(user.id, b, freed: id)
  }

  claim result

  (from_a, from_b) = (page_from(a, accounts, user, now, id), page_from(b, accounts, user, now, id))
  :shown(first) = from_a else return proof_only(identical(from_a, from_b))
  :shown(second) = from_b else return proof_only(false)
  asking = a.poll_for(user.id, id) catch _ { return proof_only(false) }
  prove first.times.map(it => it.plan.start) == second.times.map(it => it.plan.start)
  prove every i, time in first.times { agree(time, second.times[i]) } by {
    times_agree(a, b, user.id, now, id, asking, time, second.times[i])
  }

  prove offer_joining_alike(a, id, first.joining, second.joining) by {
    joinings_agree(a, b, user.id, now, id, asking, first.joining, second.joining)
  }

  proof_only(
    first.guests.map(it => it.id) == second.guests.map(it => it.id)
      and (every i, guest in first.guests { guest.is_disabled == second.guests[i].is_disabled })
      and first.may_cancel == second.may_cancel
      and first.booking == second.booking
      and first.canceled_start == second.canceled_start
      and offer_joining_alike(a, id, first.joining, second.joining)
      and first.times.size == second.times.size
      and every i, time in first.times { agree(time, second.times[i]) },
  )
}

// This leaves out the warnings that name no poll, which are the next lemma's.
spec fn agree(first: Candidate, second: Candidate) -> Bool {
  first.turnout == second.turnout
    and first.verdict == second.verdict
    and (every id: Text {
      first.plan.attendees.has(id) == second.plan.attendees.has(id)
    })
    and every loss: Loss {
      every id: Text {
        has_warning(first.plan.warnings, loss, id) == has_warning(second.plan.warnings, loss, id)
      }
    }
}

// Only a poll that the reader is part of can lose by their joining, so this has all the warnings.
spec fn offer_joining_alike(db: State, id: Text, first: Plan?, second: Plan?) -> Bool {
  (some(one), some(other)) = (first, second) else return first is none and second is none
  (some(asking), some(booked)) = (db.saved_poll(id), db.saved_meeting(id)) else return false

  // The condition holds of every saved meeting.
  if asking.starts.has(booked.start) and asking.minutes == booked.minutes {
    every loss: Loss {
      every named: Text? {
        has_warning(one.warnings, loss, named) == has_warning(other.warnings, loss, named)
      }
    }
  } else {
    true
  }
}

// A hidden poll only causes a warning if one of its guests has accepted that time in the reader's
// poll. So inviting someone reveals nothing about them.
pub proof fn unnamed_warning_needs_an_acceptance(
  seen: Viewpoint,
  id: Text,
  asking: Poll,
  time: Candidate,
  loss: Loss,
) {
  require time.is_true_of(seen, id, asking) and has_warning(time.plan.warnings, loss, none)
  claim any hidden_id: Text {
    not seen.db.is_part_of(seen.reader_id, hidden_id) and any person_id: Text {
      seen.db.is_part_of(person_id, hidden_id)
        and asking.answer_of(person_id, time.plan.start) is some(:yes | :if_necessary)
    }
  }

  taken = reservation_for(time.turnout, asking.freed_by_booking(id))
  prove every person_id in taken.people {
    asking.answer_of(person_id, time.plan.start) is some(:yes | :if_necessary)
  }

  prove every other_id: Text {
    seen.loss_to(other_id, taken) is none
      or any person_id in taken.people { seen.db.is_part_of(person_id, other_id) }
  }
}

type Outcome = shown(PollPage) | refused(calls.CallError)

fn page_from(db: State, accounts: Members, user: User, now: Moment, id: Text) -> Outcome {
  :shown(poll_page.page_for(user, db, accounts, now, id) catch refusal { return :refused(refusal) })
}

proof fn times_agree(
  a: State,
  b: State,
  user_id: Text,
  now: Moment,
  id: Text,
  asking: Poll,
  first: Candidate,
  second: Candidate,
) {
  require a.has_same_polls_for(user_id, b) and a.shows(user_id, id, asking)
  require if asking.status == :closed { a.would_suspend_alike(user_id, b, freed: id) }
  require first.plan.start == second.plan.start and asking.starts.has(first.plan.start)
  require first.is_true_of(a.seen_by(user_id, now), id, asking)
  require second.is_true_of(b.seen_by(user_id, now), id, asking)
  claim agree(first, second)

  prove first.turnout.replies.size == second.turnout.replies.size
  prove every i, reply in first.turnout.replies {
    reply.person_id == second.turnout.replies[i].person_id
  }

  prove every i, reply in first.turnout.replies { reply == second.turnout.replies[i] }
  prove identical(first.turnout, second.turnout)

  taken = reservation_for(first.turnout, asking.freed_by_booking(id))
  prove every other_id: Text {
    if a.is_part_of(user_id, other_id) {
      a.seen_by(user_id, now).loss_to(other_id, taken)
        == b.seen_by(user_id, now).loss_to(other_id, taken)
    }
  } by {
    own_polls_lose_alike(a, b, user_id, now, other_id, taken)
  }

  prove every loss: Loss {
    every named: Text {
      a.seen_by(user_id, now).should_warn(id, taken, loss, named)
        == b.seen_by(user_id, now).should_warn(id, taken, loss, named)
    }
  }
}

proof fn joinings_agree(
  a: State,
  b: State,
  user_id: Text,
  now: Moment,
  id: Text,
  asking: Poll,
  first: Plan?,
  second: Plan?,
) {
  require a.has_same_polls_for(user_id, b) and a.shows(user_id, id, asking)
  require (first is none) == (second is none)
  require if first is some(one) and second is some(other) {
    a.saved_meeting(id) is some(booked)
      and is_true_plan(one, a.seen_by(user_id, now), id, asking, booked)
      and is_true_plan(other, b.seen_by(user_id, now), id, asking, booked)
  }

  claim offer_joining_alike(a, id, first, second)

  booked = a.saved_meeting(id) else return
  taken = Reservation { span: booked.span(), people: [user_id], freed: none }
  prove every other_id: Text {
    a.seen_by(user_id, now).loss_to(other_id, taken)
      == b.seen_by(user_id, now).loss_to(other_id, taken)
  } by {
    if a.is_part_of(user_id, other_id) {
      own_polls_lose_alike(a, b, user_id, now, other_id, taken)
    } else {
      only_own_polls_lose(a.seen_by(user_id, now), other_id, taken)
      only_own_polls_lose(b.seen_by(user_id, now), other_id, taken)
    }
  }
}

proof fn only_own_polls_lose(seen: Viewpoint, id: Text, taken: Reservation) {
  require every person_id in taken.people { not seen.db.is_part_of(person_id, id) }
  claim seen.loss_to(id, taken) is none
}

proof fn own_polls_lose_alike(
  a: State,
  b: State,
  user_id: Text,
  now: Moment,
  id: Text,
  taken: Reservation,
) {
  require a.has_same_polls_for(user_id, b) and a.is_part_of(user_id, id)
  require if taken.freed is some(freed) { a.would_suspend_alike(user_id, b, freed) }
  claim a.seen_by(user_id, now).loss_to(id, taken) == b.seen_by(user_id, now).loss_to(id, taken)

  other = a.saved_poll(id) else return
  prove every start in other.starts {
    every person_id: Text {
      a.seems_busy(user_id, other, person_id, start, freed: none)
        == b.seems_busy(user_id, other, person_id, start, freed: none)
    }
  }

  prove every start in other.starts {
    every person_id: Text {
      a.seems_busy(user_id, other, person_id, start, taken.freed)
        == b.seems_busy(user_id, other, person_id, start, taken.freed)
    }
  }

  (first, second) = (a.seen_by(user_id, now), b.seen_by(user_id, now))
  prove every start in other.starts {
    every blank: Answer {
      first.is_closable(other, start, blank) == second.is_closable(other, start, blank)
        and first.stays_closable(other, start, blank, taken)
          == second.stays_closable(other, start, blank, taken)
    }
  }
}
