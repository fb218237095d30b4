// The rules that `State.rules` holds every change to.
part of state

fn only_organizers_start_polls(before: State, after: State, user_id: Str) -> Bool {
  after.polls.all_new_values(before.polls, it => it.organizer_id, id => id == user_id)
}

fn only_organizers_set_topics(before: State, after: State, user_id: Str) -> Bool {
  after.topics.all_changes(before.topics, (id, _, _) => {
    after.polls.get(id)?.organizer_id == user_id
  })
}

// Someone else's answer only goes when they're removed from the poll, or its time is. So closing
// and canceling never change what anyone said, in any poll.
fn others_answers_are_untouched(before: State, after: State, user_id: Str) -> Bool {
  after.polls.all_changes(before.polls, (_, old_poll, new_poll) => {
    changed = new_poll else return true
    changed.guests.all((id, guest) => {
      id == user_id or keeps_answers(old_poll?.guests.get(id), guest, changed.starts)
    })
  })
}

fn keeps_answers(old_guest: Guest?, guest: Guest, starts: [Moment]) -> Bool {
  was = old_guest else return guest.answers.is_empty()
  guest.answers.all((start, answer) => was.answers.get(start) == answer)
    and was.answers.all((start, _) => guest.answers.has(start) or not starts.has(start))
}
