// These tests break each rule in `State.rules` on purpose. The mutations never do, so nothing else
// would notice if a rule were weakened or removed.

// Returns whether the rules let `user_id` make this edit, starting from a State in which Ann has
// one poll.
fn is_allowed(user_id: Str, role: Int = 0, make_edit: fn(edit State)) -> Bool {
  var before = State {}
  before.polls.insert("1", anns_poll())
  var after = copy before, tx = saved_state.fake_tx(user_id, Moment.epoch(), role)
  make_edit(edit after)
  saved_state.run_rules(before, after, edit tx)
  tx.broken_rule is none  // It's an Error, whose text() is the rule's message, or else its name.
}

test "only staff can set someone else's name" {
  expect is_allowed("ann", current => current.names.put("ann", "Ann"))
  expect not is_allowed("bo", current => current.names.put("ann", "Ann"))
  expect is_allowed("bo", Role.staff.rank(), current => current.names.put("ann", "Ann"))
}

const noon = Moment.epoch() + 12h

// Ann and Bo are required, and have said yes to noon. Cy is optional, and hasn't answered.
fn anns_poll() -> Poll {
  var sample = Poll { organizer_id: "ann", minutes: 60, starts: [noon] }
  for id in ["ann", "bo"] {
    sample.guests[id] = Guest { is_required: true }
    sample.guests[id].answers[noon] = :yes
  }

  sample.guests["cy"] = Guest { is_required: false }
  sample
}

fn may_edit_poll(user_id: Str, make_edit: fn(edit Poll)) -> Bool {
  is_allowed(user_id, db => _ = db.polls.update("1", make_edit))
}

test "nobody starts a poll in someone else's name" {
  blank = Poll { organizer_id: "ann", minutes: 60 }
  expect is_allowed("ann", db => db.polls.put("2", blank))
  expect not is_allowed("bo", db => db.polls.put("2", blank))
}

test "only its organizer says what a poll is about" {
  expect is_allowed("ann", db => db.put_topic("1", Topic { subject: "Budget" }))
  expect not is_allowed("bo", db => db.put_topic("1", Topic { subject: "Budget" }))
}

test "nobody answers for anyone else, not even the organizer" {
  expect may_edit_poll("bo", it => it.guests["bo"].answers[noon] = :no)
  expect not may_edit_poll("ann", it => it.guests["bo"].answers[noon] = :no)
  expect not may_edit_poll("ann", it => it.guests["cy"].answers[noon] = :yes)
  expect not may_edit_poll("ann", it => it.guests["bo"].answers.clear())
  expect not is_allowed("ann", db => db.polls.put("2", anns_poll()))
}
