// The rules that `State.rules` holds every change to.
part of state

fn only_organizers_start_polls(before: State, after: State, user_id: Str) -> Bool {
  after.polls.all_new_values(before.polls, it => it.organizer_id, id => id == user_id)
}

fn only_organizers_set_topics(before: State, after: State, user_id: Str) -> Bool {
  after.topics.all_changes(before.topics, (id, _, _) => {
    after.polls.get(id)?.organizer_id == user_id
  })
}
