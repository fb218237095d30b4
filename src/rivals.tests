import calls { Seen }
import server/scenarios { wait }
import ../share/schedule { Answer }
import ./closing
import ./helpers { Member, mail_to, march, member, once_mail_has_gone, proposal_for, warnings_in }
import ./main { play }
import ./meeting { Meeting }
import ./moving
import ./office { busy_week }
import ./poll { Guest, Poll }
import ./polls { Proposal }
import ./state { State, empty_state, turnout_of }
import ./topic { Topic }

fn warned(reader: Member, id: Str, start: Moment) -> List<Text> {
  warnings_in(reader.time(id, start).plan)
}

test "a warning comes, and gets worse, as another poll runs out of times" with scenarios {
  play(() => {
    (ann, bo, cy) = (member("Ann"), member("Bo"), member("Cy"))
    (noon, three) = (march(2, 12), march(2, 15))
    budget = ann.agreed_poll("Budget", [noon], [copy bo])
    hiring = cy.agreed_poll("Hiring", [noon + 30m, three], [copy bo])
    expect warned(bo, budget, noon).is_empty()
    unwarned = Seen.of(ann.time(budget, noon).plan)

    bo.answer(hiring, three, :no)
    expect warned(bo, budget, noon) == ["Hiring: last_workable_time"]
    expect warned(ann, budget, noon) == ["hidden: last_workable_time"]

    review = cy.start_poll("Review", [noon, three], required: [copy bo])
    bo.answer(review, noon, :yes)
    expect warned(bo, budget, noon) == ["Hiring: last_workable_time", "Review: last_agreed_time"]

    // Ann can't miss the warning, but she may go ahead.
    expect ann.client.send(Server.closing.close(unwarned)) fails e and e.code == "changed_elsewhere"
    ann.close(budget, noon)
  })
}

test "a time that has passed doesn't save a poll, and hidden polls can't be counted"
    with scenarios {
  play(() => {
    (ann, bo, cy, noon) = (member("Ann"), member("Bo"), member("Cy"), march(2, 12))
    budget = ann.agreed_poll("Budget", [noon], [copy bo])
    for subject in ["Hiring", "Review"] {
      _ = cy.agreed_poll(subject, [march(1, 10), noon], [copy bo])
    }

    expect warned(ann, budget, noon).is_empty()
    wait(1h)
    expect warned(ann, budget, noon) == ["hidden: last_workable_time"]
  })
}

test "a time doesn't save a poll if a required person is booked then, though they never answered"
    with scenarios {
  play(() => {
    (ann, bo, noon, three) = (member("Ann"), member("Bo"), march(2, 12), march(2, 15))
    _ = member("Cy").start_poll("Hiring", [noon, three], required: [copy bo])
    budget = ann.agreed_poll("Budget", [noon], [copy bo])
    expect warned(bo, budget, noon).is_empty()
    ann.close(ann.agreed_poll("Review", [three], [copy bo]), three)
    expect warned(bo, budget, noon) == ["Hiring: last_workable_time"]
  })
}

test "a meeting that runs past midnight counts against a time on the next day" with scenarios {
  play(() => {
    (ann, bo, cy, ten) = (member("Ann"), member("Bo"), member("Cy"), march(10, 10))
    is_past_midnight = each(true, false)
    _ = ann.book("Night", march(8, 23, if is_past_midnight { 30 } else { 0 }), required: [copy bo])
    _ = cy.start_poll("Panel", [march(9, 0), ten], required: [copy bo], optional: [copy ann])
    talk = ann.agreed_poll("Talk", [ten], [bo])
    expect warned(ann, talk, ten)
      == if is_past_midnight { ["Panel: last_workable_time"] } else { [] }
  })
}

test "a hidden meeting only counts against a time once the person who is booked has accepted it"
    with scenarios {
  play(() => {
    (bo, cy, ed, noon) = (member("Bo"), member("Cy"), member("Ed"), march(2, 12))
    cy.close(cy.agreed_poll("Layoffs", [noon], [copy bo]), noon)
    hiring = ed.start_poll("Hiring", [noon], required: [copy bo])
    budget = ed.start_poll("Budget", [noon], optional: [copy bo])
    expect warned(ed, budget, noon) == ["Hiring: last_workable_time"]
    expect warned(bo, budget, noon).is_empty()  // He knows that Hiring has nothing left to lose.

    bo.answer(hiring, noon, :yes)
    expect warned(ed, budget, noon).is_empty()
  })
}

test "a poll that requires nobody loses a time when all who could come are booked" with scenarios {
  play(() => {
    (ann, bo, cy, noon) = (member("Ann"), member("Bo"), member("Cy"), march(2, 12))
    asked = proposal_for("Lunch", [noon], optional: [copy bo])
    lunch = cy.create(Proposal { ..asked, is_organizer_required: false })
    cy.answer(lunch, noon, :yes)
    budget = ann.start_poll("Budget", [noon], optional: [copy bo, copy cy])
    cy.answer(budget, noon, :yes)
    expect warned(cy, budget, noon) == ["Lunch: last_agreed_time"]  // Bo may yet accept.

    bo.answer(lunch, noon, :yes)
    expect warned(cy, budget, noon).is_empty()

    bo.answer(budget, noon, :yes)
    expect warned(cy, budget, noon) == ["Lunch: last_workable_time"]
    expect warned(ann, budget, noon) == ["hidden: last_workable_time"]
    expect cy.replies(lunch, noon) == "agreed: yes, yes"
    ann.close(budget, noon)
    expect cy.replies(lunch, noon) == "ruled_out: (yes), (yes)"
  })
}

test "a canceled poll has nothing to lose" with scenarios {
  play(() => {
    week = busy_week()
    expect warned(week.bo, week.budget, march(2, 14)) == ["Hiring panel: last_workable_time"]
    week.cy.cancel(week.hiring)
    expect warned(week.bo, week.budget, march(2, 14)).is_empty()
  })
}

// ## Moves

const monday = march(8, 10)

test "a move by half an hour has no warning if the time that it frees saves the other poll"
    with scenarios {
  play(() => {
    (ann, bo, cy) = (member("ann"), member("bo"), member("cy"))
    id = ann.book("Budget", monday, required: [copy bo])
    (early, late) = (monday - 30m, monday + 1h)
    hiring = cy.agreed_poll("Hiring", [early, late], [copy bo])
    ann.search(id, [monday + 30m])
    bo.answer(id, monday + 30m, :yes)
    expect ann.replies(id, monday + 30m) == "agreed: yes, yes"
    expect cy.close(hiring, early) fails e and e.message.contains("is now booked")
    expect warned(ann, id, monday + 30m).is_empty() and warned(bo, id, monday + 30m).is_empty()

    since = once_mail_has_gone()
    ann.move(id, monday + 30m)
    expect [early, late].map(it => cy.replies(hiring, it))
      == ["agreed: yes, yes", "ruled_out: yes, (yes)"]
    expect mail_to("bo", since) == ["ann has moved “Budget”. You're booked for its new time."]
  })
}

test "a move is warned of another poll's last time, and that poll isn't warned of the search"
    with scenarios {
  play(() => {
    (ann, bo, cy) = (member("Ann"), member("Bo"), member("Cy"))
    id = ann.book("Budget", monday, required: [copy bo])
    ann.search(id, [monday + 30m])
    bo.answer(id, monday + 30m, :yes)
    unwarned = Seen.of(ann.time(id, monday + 30m).plan)
    hiring = cy.agreed_poll("Hiring", [monday + 1h], [copy bo])
    expect ann.time(id, monday + 30m).plan.warnings
      == [Warning { loss: :last_workable_time, poll: none }]
    expect warned(bo, id, monday + 30m) == ["Hiring: last_workable_time"]
    expect warned(cy, hiring, monday + 1h).is_empty() and warned(bo, hiring, monday + 1h).is_empty()

    expect ann.client.send(Server.moving.move(unwarned)) fails e and e.code == "changed_elsewhere"
    ann.move(id, monday + 30m)
  })
}

test "a freed time doesn't save a poll if another meeting still takes it" with scenarios {
  play(() => {
    (ann, bo, cy) = (member("Ann"), member("Bo"), member("Cy"))
    id = ann.book("Budget", monday, required: [copy bo])
    _ = cy.agreed_poll("Hiring", [monday - 30m, monday + 1h], [copy bo])
    _ = member("Di").book("Dentist", monday - 1h, required: [copy bo])
    ann.search(id, [monday + 30m])
    bo.answer(id, monday + 30m, :yes)
    expect warned(ann, id, monday + 30m) == ["hidden: last_workable_time"]
  })
}

test "joining frees nobody, so the meeting's own hours don't save another poll" with scenarios {
  play(() => {
    (ann, bo, cy) = (member("Ann"), member("Bo"), member("Cy"))
    id = ann.book("Budget", monday, required: [copy cy])
    ann.invite(id, bo)
    asked = proposal_for("Lunch", [monday], optional: [copy bo])
    lunch = cy.create(Proposal { ..asked, is_organizer_required: false })
    for guest in [copy bo, copy cy] { guest.answer(lunch, monday, :yes) }
    ann.search(id)
    expect warnings_in(bo.plan_to_join(id)) == ["Lunch: last_workable_time"]
  })
}

// ## Against what really happens
// There are only three people and six half hours, so that polls often compete.

type Person = ann | bo | cy
type HalfHour = Int where 0 <= it < 6

type Sketch {
  is_long: Bool,
  required: List<Person>,
  times: List<(HalfHour, List<(Person, Answer?)>)>,
}

// Everyone says yes to each time, unless the sketch has another answer for them.
fn Sketch.poll(self) -> Poll {
  var made = Poll { organizer_id: "ann", minutes: if @is_long { 90 } else { 30 } }
  for person in Person.all {
    made.guests[person.name] = Guest { is_required: @required.has(person) }
  }

  for (half_hour, exceptions) in @times[..min(3, @times.size)] {
    start = march(2, 9, half_hour * 30)
    if made.starts.has(start) { continue }
    made.starts.push(start)
    for person in Person.all {
      answer = (exceptions.first_where(it => it.0 == person) else (person, some(:yes))).1
      made.guests[person.name].answers[start] = answer else continue
    }
  }

  made
}

fn Sketch.readers_poll(self) -> Poll {
  var made = @poll()
  made.invite("reader", is_required: false)
  made
}

// When the reader's poll has a meeting already, and for whom.
type Held { half_hour: HalfHour, left_out: List<Person> }

// Books that meeting, if there is one, and returns the poll as it's then saved.
fn hold(edit db: State, my_poll: Poll, held: Held?) -> (Poll, Meeting?) {
  Held { half_hour, left_out } = held else return (my_poll, none)
  attendees = Person.all.filter(it => not left_out.has(it)).map(it => Text(it.name))
  booked = Meeting {
    start: march(2, 9, half_hour * 30),
    minutes: my_poll.minutes,
    attendees,
    has_search: true,
  }

  db.book("mine", booked)
  (Poll { ..my_poll, status: :closed }, booked)
}

// `is_known` says whether the reader is part of the meeting's poll.
data Booking { meeting: Meeting, is_known: Bool }

// Whether the poll has a time that suits someone, and everyone required, if those who haven't
// answered say `blank`. A hidden meeting only shows through an answer that it suspends.
fn could_close(asking: Poll, bookings: [Booking], blank: Answer) -> Bool {
  asking.starts.any(start => {
    coming = asking.guests.filter((id, guest) => {
      shown = bookings.filter(it => it.is_known or guest.answers.has(start)).map(it => it.meeting)
      is_booked = shown.any(it => {
        it.attendees.has(id) and it.start - asking.minutes * 1m < start < it.start + it.minutes * 1m
      })

      not is_booked and (guest.answers.get(start) else blank) != :no
    })

    coming.size > 0 and asking.guests.all((id, guest) => coming.has(id) or not guest.is_required)
  })
}

// `left` is the meeting as it was, if this is a move.
fn real_losses(other: Poll, rest: [Booking], left: Meeting?, booked: Meeting) -> List<Loss> {
  var before = List<Booking>()
  before.extend(rest)
  if left is some(meeting) { before.push(Booking { meeting, is_known: true }) }
  after = rest + [Booking { meeting: booked, is_known: true }]
  if could_close(other, before, :yes) and not could_close(other, after, :yes) {
    return [:last_workable_time]
  }

  if could_close(other, before, :no) and not could_close(other, after, :no) {
    return [:last_agreed_time]
  }

  []
}

test "a warning says just what booking or moving would do, as far as its reader may know" (
  mine: Sketch,
  held: Held?,
  other: Sketch,
  busy: List<(HalfHour, Person, Bool)>,
) {
  (my_poll, other_poll) = (mine.readers_poll(), other.poll())
  var db = empty_state(), bookings = List<Booking>()
  db.add_poll("mine", my_poll)
  db.put_topic("mine", Topic { subject: "Mine" })
  db.add_poll("other", other_poll)
  for i, (half_hour, person, is_known) in busy[..min(2, busy.size)] {
    var closed = Poll { organizer_id: person.name, minutes: 30 }
    closed.invite(person.name, is_required: true)
    if is_known { closed.invite("reader", is_required: false) }
    booked = Meeting { start: march(2, 9, half_hour * 30), minutes: 30, attendees: [person.name] }
    db.add_poll("closed {i}", closed)
    db.book("closed {i}", booked)
    bookings.push(Booking { meeting: booked, is_known })
  }

  (saved, left) = hold(edit db, my_poll, held)
  others = db.rivals_for("reader", [("mine", saved)], march(1, 9))
  for start in my_poll.starts {
    expected = turnout_of(db, "mine", my_poll, start)
    booked = Meeting { start, minutes: my_poll.minutes, attendees: expected.attendees() }
    expect warnings(others, "mine", expected, saved.freed_by_booking("mine")).map(it => it.loss)
      == real_losses(other_poll, bookings, left, booked)
  }
}

// A verdict waits for someone who is booked until they answer, though their yes would be suspended.
fn once_the_rest_accept(take asking: Poll) -> Poll {
  for id in asking.guests.keys() {
    for start in copy asking.starts { _ = asking.guests[id].answers.get_or_insert(start, :yes) }
  }

  asking
}

fn has_agreed_time(db: State, asking: Poll) -> Bool {
  asking.starts.any(start => turnout_of(db, "other", asking, start).verdict(march(1, 9)) == :agreed)
}

// This has no model to share a mistake with. It books the time, and looks at the other poll.
test "no booking or move takes another poll's last time without a warning" (
  mine: Sketch,
  held: Held?,
  other: Sketch,
) {
  (my_poll, other_poll) = (mine.readers_poll(), other.poll())
  var before = empty_state()
  before.add_poll("mine", my_poll)
  before.put_topic("mine", Topic { subject: "Mine" })
  before.add_poll("other", other_poll)
  (saved, _) = hold(edit before, my_poll, held)
  others = before.rivals_for("reader", [("mine", saved)], march(1, 9))
  at_best = once_the_rest_accept(other_poll)
  for start in my_poll.starts {
    expected = turnout_of(before, "mine", my_poll, start)
    var after = copy before
    after.cancel("mine")
    after.book("mine", Meeting { start, minutes: my_poll.minutes, attendees: expected.attendees() })

    is_stranded = has_agreed_time(before, at_best) and not has_agreed_time(after, at_best)
    is_delayed = has_agreed_time(before, other_poll) and not has_agreed_time(after, other_poll)
    losses = warnings(others, "mine", expected, saved.freed_by_booking("mine")).map(it => it.loss)
    expect losses.has(:last_workable_time) == is_stranded
    expect losses.has(:last_agreed_time) == (is_delayed and not is_stranded)
  }
}
