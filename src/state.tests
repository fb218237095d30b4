// These tests break each rule in `State.rules` on purpose. The mutations never do, so nothing else
// would notice if a rule were weakened or removed.
import ../share/status { Status }

pub fn empty_state() -> State { State {} }

// Unlike a query, a test may ask about any poll.
pub fn turnout_of(db: State, id: Str, asking: Poll, start: Moment) -> Turnout {
  db.turnout(id, asking, start)
}

// Returns the name of the rule that stops `user_id` from making this edit, if one does.
fn broken_rule(
  before: State,
  user_id: Str,
  role: Int = 0,
  now: Moment = Moment.epoch(),
  make_edit: fn(edit State) fails calls.CallError,
) -> Text? {
  var after = copy before, tx = saved_state.fake_tx(user_id, now, role)
  make_edit(edit after)
  saved_state.run_rules(before, after, edit tx)
  tx.broken_rule.map(it => "{it.text()}")
}

fn is_allowed(
  user_id: Str,
  role: Int = 0,
  make_edit: fn(edit State) fails calls.CallError,
) -> Bool {
  broken_rule(with_anns_poll(), user_id, role, make_edit) is none
}

fn with_anns_poll() -> State {
  var db = State {}
  db.add_poll("1", anns_poll())
  db
}

test "only staff can set someone else's name" {
  expect is_allowed("ann", current => current.names.put("ann", "Ann"))
  expect not is_allowed("bo", current => current.names.put("ann", "Ann"))
  expect is_allowed("bo", Role.staff.rank(), current => current.names.put("ann", "Ann"))
}

test "nobody gets a name that someone else has" {
  var before = State {}
  before.names.put("ann", "Ann")
  expect broken_rule(before, "ann", db => db.names.put("ann", "ANN")) is none
  expect broken_rule(before, "bo", db => db.names.put("bo", "ANN"))
    == "nobody gets a name that someone else has"
}

const noon = Moment.epoch() + 12h

// Ann and Bo are required, and have said yes to noon. Cy is optional, and hasn't answered.
fn anns_poll() -> Poll {
  var sample = Poll { organizer_id: "ann", minutes: 60, starts: [noon] }
  for id in ["ann", "bo"] {
    sample.guests[id] = Guest { is_required: true }
    sample.guests[id].answers[noon] = :yes
  }

  sample.guests["cy"] = Guest { is_required: false }
  sample
}

fn may_edit_poll(user_id: Str, make_edit: fn(edit Poll)) -> Bool {
  is_allowed(user_id, db => _ = db.polls.update("1", make_edit))
}

test "nobody starts a poll in someone else's name" {
  blank = Poll { organizer_id: "ann", minutes: 60 }
  expect is_allowed("ann", db => db.polls.put("2", blank))
  expect not is_allowed("bo", db => db.polls.put("2", blank))
}

test "only its organizer says what a poll is about" {
  expect is_allowed("ann", db => db.put_topic("1", Topic { subject: "Budget" }))
  expect not is_allowed("bo", db => db.put_topic("1", Topic { subject: "Budget" }))
}

test "nobody answers for anyone else, not even the organizer" {
  expect may_edit_poll("bo", it => it.guests["bo"].answers[noon] = :no)
  expect not may_edit_poll("ann", it => it.guests["bo"].answers[noon] = :no)
  expect not may_edit_poll("ann", it => it.guests["cy"].answers[noon] = :yes)
  expect not may_edit_poll("ann", it => it.guests["bo"].answers.clear())
  expect not is_allowed("ann", db => db.polls.put("2", anns_poll()))
}

test "only its organizer changes a poll" {
  user_id = each("ann", "bo")
  is_organizer = user_id == "ann"
  expect may_edit_poll(user_id, it => it.starts.push(noon + 1h)) == is_organizer
  expect may_edit_poll(user_id, it => it.status = :canceled) == is_organizer
  expect may_edit_poll(user_id, it => it.guests["bo"].is_required = false) == is_organizer
  expect may_edit_poll(user_id, it => it.guests["di"] = Guest { is_required: true }) == is_organizer
  expect may_edit_poll(user_id, it => _ = it.guests.swap_remove("cy")) == is_organizer
  expect is_allowed(user_id, db => db.polls.remove("1")) == is_organizer
  expect not may_edit_poll(user_id, it => it.organizer_id = "bo")
}

fn may_book(start: Moment, attendees: [Text]) -> Bool {
  is_allowed("ann", db => db.book("1", Meeting { start, minutes: 60, attendees }))
}

test "a meeting is at one of its poll's times, with everyone required, and only those who accepted" {
  expect may_book(noon, ["ann", "bo"])
  expect not may_book(noon, ["ann"])
  expect not may_book(noon, ["ann", "bo", "cy"])
  expect not may_book(noon + 1h, ["ann", "bo"])
}

test "a meeting has its poll's length, and somebody in it" {
  longer = Meeting { start: noon, minutes: 90, attendees: ["ann", "bo"] }
  expect not is_allowed("ann", db => db.book("1", longer))

  var before = State {}, relaxed = anns_poll()
  for id in ["ann", "bo"] { relaxed.set_required(id, false) }
  before.add_poll("1", relaxed)
  alone = Meeting { start: noon, minutes: 60, attendees: ["bo"] }
  expect broken_rule(before, "ann", db => db.book("1", alone)) is none
  expect broken_rule(before, "ann", db => db.book("1", Meeting { ..alone, attendees: [] }))
    is not none
}

test "a poll's length never changes" { expect not may_edit_poll("ann", it => it.minutes = 90) }

// Each of these leaves Ann's poll at odds with a meeting of Ann and Bo at noon.
table Upset       | user_id: Str {
  bo_refuses      | "bo"
  bo_is_removed   | "ann"
  cy_is_required  | "ann"
  noon_is_removed | "ann"
}

fn Upset.apply(self, edit db: State) {
  _ = db.polls.update("1", it => match self {
    :bo_refuses => it.guests["bo"].answers[noon] = :no
    :bo_is_removed => it.remove_guest("bo")
    :cy_is_required => it.set_required("cy", true)
    :noon_is_removed => it.starts = [noon + 1h]
  })
}

fn book_noon(edit db: State) {
  db.book("1", Meeting { start: noon, minutes: 60, attendees: ["ann", "bo"] })
}

test "a poll can't be set at odds with its meeting, as it closes or afterward" {
  for upset in Upset.all {
    expect is_allowed(upset.user_id, db => upset.apply(edit db))
    expect not is_allowed("ann", db => {
      book_noon(edit db)
      upset.apply(edit db)
    })

    var closed = with_anns_poll()
    book_noon(edit closed)
    expect broken_rule(closed, upset.user_id, db => upset.apply(edit db)) is not none

    // Two rules refuse that, but only this one is tested on the rows that a server starts with.
    var after = copy closed
    upset.apply(edit after)
    expect not changes_leave_meetings_allowed(closed, after)
  }
}

test "a poll that isn't open only takes an answer for its meeting's time, until that begins" {
  (is_canceled, start, now) = (each(false, true), each(noon, noon + 1h), each(noon - 1s, noon))
  var before = with_anns_poll()
  _ = before.polls.update("1", it => it.starts.push(noon + 1h))
  book_noon(edit before)
  if is_canceled { before.cancel("1") }
  broken = broken_rule(before, "cy", now: now, db => {
    _ = db.polls.update("1", it => it.guests["cy"].answers[start] = :no)
  })

  if not is_canceled and start == noon and now < noon {
    expect broken is none
  } else {
    expect broken
      == "a poll that isn't open or searching only changes in who comes, until its meeting begins"
  }
}

const without_cy = Meeting { start: noon, minutes: 60, attendees: ["ann", "bo"] }
const with_cy = Meeting { ..without_cy, attendees: ["ann", "bo", "cy"] }

test "people only join or leave a meeting by their own choice, and before it begins" {
  (user_id, now) = (each("ann", "bo", "cy"), each(noon - 1s, noon))
  (was, changed) = each((without_cy, with_cy), (with_cy, without_cy))
  var before = with_anns_poll()
  _ = before.polls.update("1", it => it.guests["cy"].answers[noon] = :yes)
  before.book("1", was)
  broken = broken_rule(before, user_id, now: now, db => db.put_meeting("1", changed))
  expect (broken is none) == (user_id == "cy" and now < noon)
}

test "the organizer can't put someone in a meeting, and only they cancel it" {
  var closed = with_anns_poll()
  _ = closed.polls.update("1", it => it.guests["cy"].answers[noon] = :yes)
  book_noon(edit closed)
  expect broken_rule(closed, "ann", db => db.cancel("1")) is none
  expect broken_rule(closed, "bo", db => db.cancel("1")) is not none
  expect broken_rule(closed, "ann", db => db.meetings.remove("1")) is not none
  expect broken_rule(closed, "ann", db => db.remove_poll("1")) is not none
  expect broken_rule(
    closed,
    "ann",
    db => _ = db.meetings.update("1", it => it.attendees.push("cy")),
  ) is not none
}

test "a canceled meeting keeps the time that it had, until its poll is reopened" {
  var closed = with_anns_poll()
  book_noon(edit closed)
  var canceled = copy closed
  canceled.cancel("1")
  for start in [none, some(noon), some(noon + 1h)] {
    on_canceling = broken_rule(closed, "ann", db => {
      db.cancel("1")
      _ = db.polls.update("1", it => it.canceled_start = start)
    })

    expect (on_canceling is none) == (start == noon)
    expect may_edit_poll("ann", it => it.canceled_start = start) == (start is none)
    for status in [Status.canceled, :open] {
      afterward = broken_rule(canceled, "ann", db => {
        _ = db.polls.update("1", it => it = Poll { ..it, status, canceled_start: start })
      })

      expect (afterward is none) == (start == if status == :open { none } else { some(noon) })
    }
  }
}

test "just the closed polls have meetings" {
  expect not may_edit_poll("ann", it => it.status = :closed)
  booked = Meeting { start: noon, minutes: 60, attendees: ["ann", "bo"] }
  expect not is_allowed("ann", db => db.meetings.put("1", booked))
}

test "nobody is booked twice at once, or for a time that has begun" {
  (other_start, now) = (each(noon + 59m, noon + 60m), each(noon - 1s, noon))
  var before = State {}
  before.polls.insert("1", anns_poll())
  before.polls.insert("2", anns_poll())
  before.book("2", Meeting { start: other_start, minutes: 60, attendees: ["bo"] })

  var after = copy before, tx = saved_state.fake_tx("ann", now)
  after.book("1", Meeting { start: noon, minutes: 60, attendees: ["ann", "bo"] })
  saved_state.run_rules(before, after, edit tx)
  expect (tx.broken_rule is none) == (other_start == noon + 60m and now < noon)
}

test "a meeting suspends an answer in any poll but its own" {
  var db = with_anns_poll(), asking = anns_poll()
  book_noon(edit db)
  asking.propose(noon + 30m, Moment.epoch())
  expect db.turnout("1", asking, noon + 30m).attendees() == ["ann"]
  expect db.turnout("2", asking, noon + 30m).attendees().is_empty()
}

// ## Searches

const later = noon + 3h

// Everyone has accepted a later time too, and Ann is searching.
fn with_anns_search() -> State {
  var db = State {}, asking = anns_poll()
  asking.starts.push(later)
  for id in ["ann", "bo", "cy"] {
    for start in [noon, later] { asking.guests[id].answers[start] = :yes }
  }

  db.add_poll("1", asking)
  db.book("1", Meeting { ..with_cy, has_search: true })
  db
}

test "a search takes answers and times until the meeting begins" {
  now = each(noon - 1s, noon)
  answering = broken_rule(with_anns_search(), "bo", now: now, db => {
    _ = db.polls.update("1", it => it.guests["bo"].answers[later] = :no)
  })

  adding = broken_rule(with_anns_search(), "ann", now: now, db => {
    _ = db.polls.update("1", it => it.starts.push(later + 1h))
  })

  expect (answering is none) == (now < noon) and (adding is none) == (now < noon)
}

test "only its organizer ends a search, and the meeting loses nothing by that" {
  before = with_anns_search()
  expect broken_rule(before, "ann", db => db.put_meeting("1", with_cy)) is none
  expect broken_rule(before, "bo", db => db.put_meeting("1", with_cy)) is not none
  expect broken_rule(before, "ann", db => {
    _ = db.polls.update("1", it => it.remove_guest("cy"))
    db.put_meeting("1", without_cy)
  }) is not none

  expect broken_rule(before, "ann", db => {
    _ = db.polls.update("1", it => it.status = :open)
    db.meetings.remove("1")
  }) is not none
}

test "a meeting is only moved by its organizer, in a search, before it begins" {
  (user_id, has_search, now) = (each("ann", "bo"), each(false, true), each(noon - 1s, noon))
  var before = with_anns_search()
  before.put_meeting("1", Meeting { ..with_cy, has_search })
  broken = broken_rule(before, user_id, now: now, db => db.put_meeting("1", Meeting {
    ..with_cy,
    start: later,
  }))

  expect (broken is none) == (user_id == "ann" and has_search and now < noon)
}

test "a move is to a time that its people accepted, with everyone required, and ends the search" {
  moved = Meeting { ..without_cy, start: later }
  expect broken_rule(with_anns_search(), "ann", db => db.put_meeting("1", moved)) is none
  for wrong in [
    Meeting { ..moved, start: later + 1h },
    Meeting { ..moved, attendees: ["ann", "cy"] },
    Meeting { ..moved, has_search: true },
  ] {
    expect broken_rule(with_anns_search(), "ann", db => db.put_meeting("1", wrong)) is not none
  }
}

// ## Disabled accounts

// Returns the new account's id.
fn add_account(edit tx: saved_state.Tx, has_left: Bool) -> Text {
  added = members.add_account(edit tx, "di@example.com", members.no_password(), database)
  if has_left {
    members.disable(edit tx, added.id, members.allowed_by_app(), database)
  }

  added.id
}

test "nobody gets booked while their account is disabled, even if they're optional" {
  (has_left, is_booked) = (each(false, true), each(false, true))
  var tx = saved_state.fake_tx("ann", Moment.epoch()), before = State {}, asked = anns_poll()
  di = add_account(edit tx, has_left)
  asked.invite(di, is_required: false)
  asked.answer(di, noon, :yes, booked: none, tx.now)
  before.add_poll("1", asked)

  var after = copy before, attendees: List<Text> = ["ann", "bo"]
  if is_booked { attendees.push(di) }
  after.book("1", Meeting { start: noon, minutes: 60, attendees })
  saved_state.run_rules(before, after, edit tx)
  expect (tx.broken_rule is not none) == (has_left and is_booked)
}

test "someone who is disabled may stay in a meeting, but not join it or move with it" {
  (was_booked, start) = (each(false, true), each(noon, later))
  var tx = saved_state.fake_tx("ann", Moment.epoch()), before = with_anns_search()
  di = add_account(edit tx, has_left: true)
  with_di = Meeting { ..without_cy, attendees: ["ann", "bo", di] }
  if was_booked { before.put_meeting("1", with_di) }

  var after = copy before
  after.put_meeting("1", Meeting { ..with_di, start, has_search: true })
  expect no_disabled_account_is_booked(before, after, tx.members) == (was_booked and start == noon)
}

// Whether `user_id` may make this edit to a poll like Ann's, whose organizer has been disabled.
fn is_allowed_after_leaving(
  user_id: Str,
  status: Status,
  now: Moment,
  make_edit: fn(edit State),
) -> Bool {
  var tx = saved_state.fake_tx(user_id, now, Role.admin.rank()), before = State {}
  before.add_poll("1", Poll { ..anns_poll(), organizer_id: add_account(edit tx, has_left: true) })
  if status == :closed { book_noon(edit before) }
  if status == :canceled { before.cancel("1") }

  var after = copy before
  make_edit(edit after)
  saved_state.run_rules(before, after, edit tx)
  tx.broken_rule is none
}

test "a leaver's poll is canceled by its guests, and their meeting by its people until it's over" {
  user_id = each("bo", "cy", "admin")
  expect is_allowed_after_leaving(user_id, :open, noon + 60m, db => db.cancel("1"))
    == (user_id != "admin")
  expect is_allowed_after_leaving(user_id, :closed, noon + 59m, db => db.cancel("1"))
    == (user_id == "bo")
  expect not is_allowed_after_leaving(user_id, :closed, noon + 60m, db => db.cancel("1"))
}

test "a leaver's guests can do nothing else to the poll, even as they cancel it" {
  now = Moment.epoch()
  expect not is_allowed_after_leaving("bo", :open, now, book_noon)
  expect not is_allowed_after_leaving(
    "bo",
    :canceled,
    now,
    db => _ = db.polls.update("1", it => it.status = :open),
  )
  for status in Status.all {
    expect not is_allowed_after_leaving("bo", status, now, db => db.remove_poll("1"))
    expect not is_allowed_after_leaving("bo", status, now, db => db.put_topic("1", Topic {
      subject: "Party",
    }))

    expect not is_allowed_after_leaving("bo", status, now, db => {
      db.cancel("1")
      _ = db.polls.update("1", it => it.organizer_id = "bo")
    })
  }
}
