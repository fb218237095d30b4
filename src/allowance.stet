// How often someone may ask people for answers, or tell them of changed details or of joining. Each
// time is a mail, and nobody can leave a poll, so without a limit anyone could flood a mailbox, or
// fill the store with polls.
import calls
import time

// These are enough to start 50 of the largest polls, and then add a time to each.
const most_for_each = 100
const most_in_all = 5_000

// Whom one person has asked on a day in UTC, and how often.
pub data Allowance { day: time.Date, asked: Map<Text, Int> = Map() }

pub fn Allowance.new(now: Moment) -> Allowance { Allowance { day: time.date(now) } }

pub fn Allowance.spend_on(edit self, person_id: Str, now: Moment) {
  if @day != time.date(now) { self = Allowance(now) }
  if (@asked.get(person_id) else 0) >= most_for_each or @asked.values().sum() >= most_in_all {
    fail calls.invalid(
      "You've sent as many invitations and updates as one day allows. Try again tomorrow."
    )
  }

  @asked.get_or_insert(person_id, 0) += 1
}

test "a day has 5,000 requests in all, and the next starts afresh" {
  var allowance = Allowance(Moment.epoch())
  for i in 0..5_000 { allowance.spend_on("{i % 60}", Moment.epoch()) }
  expect allowance.spend_on("ann", Moment.epoch() + 23h) fails _
  expect allowance.spend_on("ann", Moment.epoch() + 24h) succeeds
}
