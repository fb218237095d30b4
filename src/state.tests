// These tests break each rule in `State.rules` on purpose. The mutations never do, so nothing else
// would notice if a rule were weakened or removed.

pub fn empty_state() -> State { State {} }

// Returns whether the rules let `user_id` make this edit, starting from a State in which Ann has
// one poll.
fn is_allowed(user_id: Str, role: Int = 0, make_edit: fn(edit State)) -> Bool {
  var before = State {}
  before.polls.insert("1", anns_poll())
  var after = copy before, tx = saved_state.fake_tx(user_id, Moment.epoch(), role)
  make_edit(edit after)
  saved_state.run_rules(before, after, edit tx)
  tx.broken_rule is none  // It's an Error, whose text() is the rule's message, or else its name.
}

test "only staff can set someone else's name" {
  expect is_allowed("ann", current => current.names.put("ann", "Ann"))
  expect not is_allowed("bo", current => current.names.put("ann", "Ann"))
  expect is_allowed("bo", Role.staff.rank(), current => current.names.put("ann", "Ann"))
}

const noon = Moment.epoch() + 12h

// Ann and Bo are required, and have said yes to noon. Cy is optional, and hasn't answered.
fn anns_poll() -> Poll {
  var sample = Poll { organizer_id: "ann", minutes: 60, starts: [noon] }
  for id in ["ann", "bo"] {
    sample.guests[id] = Guest { is_required: true }
    sample.guests[id].answers[noon] = :yes
  }

  sample.guests["cy"] = Guest { is_required: false }
  sample
}

fn may_edit_poll(user_id: Str, make_edit: fn(edit Poll)) -> Bool {
  is_allowed(user_id, db => _ = db.polls.update("1", make_edit))
}

test "nobody starts a poll in someone else's name" {
  blank = Poll { organizer_id: "ann", minutes: 60 }
  expect is_allowed("ann", db => db.polls.put("2", blank))
  expect not is_allowed("bo", db => db.polls.put("2", blank))
}

test "only its organizer says what a poll is about" {
  expect is_allowed("ann", db => db.put_topic("1", Topic { subject: "Budget" }))
  expect not is_allowed("bo", db => db.put_topic("1", Topic { subject: "Budget" }))
}

test "nobody answers for anyone else, not even the organizer" {
  expect may_edit_poll("bo", it => it.guests["bo"].answers[noon] = :no)
  expect not may_edit_poll("ann", it => it.guests["bo"].answers[noon] = :no)
  expect not may_edit_poll("ann", it => it.guests["cy"].answers[noon] = :yes)
  expect not may_edit_poll("ann", it => it.guests["bo"].answers.clear())
  expect not is_allowed("ann", db => db.polls.put("2", anns_poll()))
}

test "only its organizer changes a poll" {
  user_id = each("ann", "bo")
  is_organizer = user_id == "ann"
  expect may_edit_poll(user_id, it => it.starts.push(noon + 1h)) == is_organizer
  expect may_edit_poll(user_id, it => it.status = :canceled) == is_organizer
  expect may_edit_poll(user_id, it => it.guests["bo"].is_required = false) == is_organizer
  expect may_edit_poll(user_id, it => it.guests["di"] = Guest { is_required: true }) == is_organizer
  expect may_edit_poll(user_id, it => _ = it.guests.swap_remove("cy")) == is_organizer
  expect is_allowed(user_id, db => db.polls.remove("1")) == is_organizer
  expect not may_edit_poll(user_id, it => it.organizer_id = "bo")
}

fn may_book(start: Moment, attendees: [Text]) -> Bool {
  is_allowed("ann", db => db.book("1", Meeting { start, minutes: 60, attendees }))
}

test "a meeting is at one of its poll's times, with everyone required, and only those who accepted" {
  expect may_book(noon, ["ann", "bo"])
  expect not may_book(noon, ["ann"])
  expect not may_book(noon, ["ann", "bo", "cy"])
  expect not may_book(noon + 1h, ["ann", "bo"])
}

test "just the closed polls have meetings" {
  expect not may_edit_poll("ann", it => it.status = :closed)
  booked = Meeting { start: noon, minutes: 60, attendees: ["ann", "bo"] }
  expect not is_allowed("ann", db => db.meetings.put("1", booked))
}

test "nobody is booked twice at once, or for a time that has begun" {
  (other_start, now) = (each(noon + 59m, noon + 60m), each(noon - 1s, noon))
  var before = State {}
  before.polls.insert("1", anns_poll())
  before.polls.insert("2", anns_poll())
  before.book("2", Meeting { start: other_start, minutes: 60, attendees: ["bo"] })

  var after = copy before, tx = saved_state.fake_tx("ann", now)
  after.book("1", Meeting { start: noon, minutes: 60, attendees: ["ann", "bo"] })
  saved_state.run_rules(before, after, edit tx)
  expect (tx.broken_rule is none) == (other_start == noon + 60m and now < noon)
}
