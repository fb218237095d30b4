// Starting a poll.
import calls
import server/backend { Tx, User }
import ../share/schedule { Minutes }
import ./notices
import ./poll { Poll }
import ./state { State }
import ./topic { Details }

pub data Invitee { user_id: Text, is_required: Bool }

pub data Proposal {
  details: Details,
  minutes: Minutes,
  starts: List<Moment>,
  is_organizer_required: Bool,
  invitees: List<Invitee>,
}

// Returns the new poll's id.
export mutation create(user: User, edit db: State, edit tx: Tx, proposal: Proposal) -> Text {
  if proposal.invitees.is_empty() { fail calls.invalid("Invite at least one person.") }
  if proposal.starts.is_empty() { fail calls.invalid("Propose at least one time.") }

  check_can_open_another(db, user, tx.now)

  var new_poll = Poll { organizer_id: user.id, minutes: proposal.minutes }
  new_poll.invite(user.id, proposal.is_organizer_required)
  for invitee in proposal.invitees {
    invariant new_poll.is_new_from(user.id)

    check_can_be_invited(tx, invitee.user_id)
    new_poll.invite(invitee.user_id, invitee.is_required)
  }

  for start in proposal.starts {
    invariant new_poll.is_new_from(user.id)

    new_poll.propose(start, tx.now)
  }

  id = tx.new_id()
  notices.tell_guests(edit db, edit tx, id, new_poll, :invited)
  db.add_poll(id, new_poll)
  db.put_topic(id, proposal.details.topic())
  id
}

pub fn check_can_be_invited(tx: Tx, person_id: Str) {
  if tx.members.get(person_id)?.disabled != false {
    fail calls.invalid("Someone you've chosen doesn't have an account here any more.")
  }
}

// Each of someone's open polls is compared with the rest, so without a limit one organizer could
// make their guests' screens unusably slow. A search for a new time counts as one.
const max_open_polls = 50

pub fn check_can_open_another(db: State, user: User, now: Moment) {
  open = db.polls_of(user.id).count(((id, it)) => {
    it.organizer_id == user.id and it.is_asking(db.meeting_for(user.id, id), now)
  })

  if open >= max_open_polls {
    fail calls.invalid("You have {max_open_polls} open polls. Close or cancel one first.")
  }
}
