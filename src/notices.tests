import calls
import test_tabs { css }
import server/scenarios { Checkpoint, checkpoint, last_as_reply, wait }
import ./archive
import ./helpers {
  Member, in_an_outage, let_mail_go, mail_to, march, member, once_mail_has_gone, proposal_for,
}
import ./main { play }
import ./overview
import ./overview { Overview }
import ./poll { Guest }
import ./polls { Invitee, Proposal }
import ./state { empty_state }
import ./topic { Details, Topic }

test "guests are mailed at each turn, and once for several new times" with scenarios {
  play(() => {
    (ann, bo, noon, since) = (member("ann"), member("bo"), march(2, 12), checkpoint())
    id = ann.agreed_poll("Budget\nreview", [noon], [bo])
    expect mail_to("bo", since) == ["ann is looking for a time for “Budget review”."]
    expect last_as_reply(since.outgoing_calls("MAIL")).contains("https://app.example/polls/{id}")

    for day in [3, 4] { ann.add_time(id, march(day, 12)) }

    expect mail_to("bo", since)[1..] == ["ann has proposed more times for “Budget review”."]
    ann.close(id, noon)
    expect mail_to("bo", since)[2..] == ["ann has booked a time for “Budget review”."]
    ann.cancel(id)
    expect mail_to("bo", since)[3..] == ["ann has canceled “Budget review”."]
    ann.reopen(id)
    expect mail_to("bo", since)[4..] == ["ann has reopened the poll for “Budget review”."]
    expect mail_to("ann", since).is_empty()
  })
}

// All the mail that `act` causes, as in "bo | Booked: Talk | ann has booked…".
fn mail_from(act: fn()) -> List<Text> {
  since = checkpoint()
  act()
  ["ann", "bo", "cy"].flat_map(name => {
    _ = mail_to(name, since)
    since.outgoing_calls("MAIL {name}@").map(sent => {
      "{name} | {sent.header("subject")} | {last_as_reply([sent]).body.lines()[0]}"
    })
  })
}

test "each kind of mail has its own subject line and sentence" with scenarios {
  play(() => {
    (ann, bo, cy) = (member("ann"), member("bo"), member("cy"))
    (monday, tuesday) = (march(8, 10), march(9, 10))
    var id = ""
    expect mail_from(() => id = ann.agreed_poll("Talk", [monday], [copy bo]))
      == ["bo | New poll: Talk | ann is looking for a time for “Talk”."]
    expect mail_from(() => ann.add_time(id, tuesday))
      == ["bo | New times: Talk | ann has proposed more times for “Talk”."]
    expect mail_from(() => ann.cancel(id)) == ["bo | Canceled: Talk | ann has canceled “Talk”."]
    expect mail_from(() => ann.reopen(id))
      == ["bo | Reopened: Talk | ann has reopened the poll for “Talk”."]
    expect mail_from(() => ann.close(id, monday))
      == ["bo | Booked: Talk | ann has booked a time for “Talk”."]
    expect mail_from(() => ann.save_details(id, Details { subject: "Talk", note: "Bring tea." }))
      == ["bo | Changed: Talk | ann has changed the details of “Talk”."]
    expect mail_from(() => ann.invite(id, cy))
      == ["cy | Invitation: Talk | ann has invited you to “Talk”. Its time is already booked."]
    expect mail_from(() => cy.join(id)) == ["ann | Joined: Talk | cy has joined “Talk”."]
    expect mail_from(() => cy.drop_out(id))
      == ["ann | Dropped out: Talk | cy has dropped out of “Talk”."]

    searching = "May move: Talk | ann is looking for a new time for “Talk”. "
      + "The meeting still stands, unless you hear that it has moved."
    expect mail_from(() => ann.search(id)) == ["bo | {searching}", "cy | {searching}"]
    bo.answer(id, tuesday, :yes)
    expect mail_from(() => ann.move(id, tuesday)) == [
      "bo | Moved: Talk | ann has moved “Talk”. You're booked for its new time.",
      "cy | Moved without you: Talk | ann has moved “Talk”. It has moved without you.",
    ]

    lost = "your meeting on 2027-03-09 at 10:00 UTC"
    expect mail_from(() => ann.remove(id, bo))
      == ["bo | No longer expected: {lost} | You're no longer expected at {lost}."]
  })
}

test "a late notice isn't sent if it's no longer true, or its guest has been removed" {
  var db = empty_state(), saved = Poll { organizer_id: "ann", minutes: 60 }
  saved.guests["bo"] = Guest { is_required: true }
  db.add_poll("1", saved)
  db.put_topic("1", Topic { subject: "Budget" })
  now = march(1, 9)
  expect Notice { poll_id: "1", person_id: "bo", news: :invited }.letter(db, now) is not none
  expect Notice { poll_id: "1", person_id: "bo", news: :booked }.letter(db, now) is none
  expect Notice { poll_id: "1", person_id: "cy", news: :invited }.letter(db, now) is none
}

test "the mail names whoever canceled, even if the organizer is back before it goes"
    with scenarios {
  play(() => {
    (bo, cy, di, noon) = (member("bo"), member("cy"), member("di"), march(2, 12))
    id = di.start_poll("Review", [noon], required: [copy bo], optional: [copy cy])
    bo.answer(id, noon, :yes)
    cy.answer(id, noon, :no)
    if each(false, true) { di.close(id, noon) }
    di.set_disabled(true)
    let_mail_go()

    is_back = each(false, true)
    since = in_an_outage(() => {
      bo.cancel(id)
      di.set_disabled(not is_back)
    })

    expect mail_to("cy", since) == ["bo has canceled “Review”."]
    expect since.outgoing_calls("MAIL").size == 1
  })
}

type Step = reopen | remove_bo | invite_bo | add_time | remove_time | close | cancel | delete
type Steps = List<Step> where it.size <= 5

fn Step.apply(self, ann: Member, bo: Member, id: Text) {
  match self {
    :reopen => ann.reopen(id)
    :remove_bo => ann.remove(id, bo)
    :invite_bo => ann.invite(id, bo)
    :add_time => ann.add_time(id, march(3, 12))
    :remove_time => ann.remove_time(id, march(3, 12))
    :close => ann.close(
      id,
      ann.page(id).times.first()?.plan.start else fail calls.invalid("It offers no time."),
    )
    :cancel => ann.cancel(id)
    :delete => ann.delete(id)
  }
}

// This is for a step that's drawn at random, or repeated until it passes a limit.
fn Step.apply_unless_refused(self, ann: Member, bo: Member, id: Text) {
  @apply(ann, bo, id) catch _ {}
}

// ## While the relay is down

// Ann cancels her meeting with Bo, and then takes these steps.
fn cancel_in_an_outage(bo: Member, steps: [Step]) -> Checkpoint {
  (ann, noon) = (member("ann"), march(2, 12))
  id = ann.agreed_poll("Budget", [noon], [copy bo])
  ann.close(id, noon)
  let_mail_go()

  in_an_outage(() => {
    ann.cancel(id)
    for step in steps { step.apply_unless_refused(ann, bo, id) }
  })
}

test "someone who was booked hears of the canceling, even if the poll is deleted first"
    with scenarios {
  play(() => {
    expect mail_to("bo", cancel_in_an_outage(member("bo"), [:delete]))
      == ["Your meeting on 2027-03-02 at 12:00 UTC has been canceled."]
  })
}

test "a canceling outlasts four days of outage for someone who was booked, and no other guest"
    with scenarios {
  play(() => {
    (ann, bo, cy, noon) = (member("ann"), member("bo"), member("cy"), march(15, 12))
    id = ann.start_poll("Talk", [noon], optional: [copy bo, cy])
    bo.answer(id, noon, :yes)
    ann.close(id, noon)
    let_mail_go()
    since = in_an_outage(() => {
      ann.cancel(id)
      wait(96h)
    })

    wait(10m)
    expect mail_to("bo", since) == ["ann has canceled “Talk”."] and mail_to("cy", since).is_empty()
  })
}

test "a late canceling is told just if the booking is still lost, and named only to a guest" (
  steps: Steps,
) with scenarios {
  play(() => {
    bo = member("bo")
    since = cancel_in_an_outage(bo, [Step.reopen] + steps)
    current = bo.client.send(Server.overview.current())
    expect mail_to("bo", since).any(it => it.contains("canceled")) == current.meetings.is_empty()

    if current == Overview {} and bo.client.send(Server.archive.list()).is_empty() {
      expect since.places_reached("Budget").is_empty()
    }
  })
}

// ## Being left out

const with_you = "ann has booked a time for “Budget”."
const without_you = "ann has booked a time for “Budget”. It was booked without you."

test "a guest who said no is told that it was booked without them" with scenarios {
  play(() => {
    (ann, bo, cy, noon) = (member("ann"), member("bo"), member("cy"), march(2, 12))
    id = ann.start_poll("Budget", [noon], required: [copy bo], optional: [copy cy])
    bo.answer(id, noon, :yes)
    cy.answer(id, noon, :no)

    since = once_mail_has_gone()
    ann.close(id, noon)
    expect mail_to("bo", since) == [with_you] and mail_to("cy", since) == [without_you]
    expect ["bo", "cy"].map(name => since.outgoing_calls("MAIL {name}@")[0].header("subject"))
      == ["Booked: Budget", "Booked without you: Budget"]
  })
}

// The poll is closed, canceled and reopened before any mail goes, so that one notice is stale.
test "a mail about booking agrees with the guest's page, however they came to be in or out"
    with scenarios {
  play(() => {
    (ann, bo, noon) = (member("ann"), member("bo"), march(2, 12))
    id = ann.start_poll("Budget", [noon], optional: [copy bo])
    if each(false, true) {
      bo.close(bo.start_poll("Dentist", [noon], optional: [copy ann]), noon)
    }

    if each(false, true) { bo.answer(id, noon, :yes) }
    let_mail_go()

    since = in_an_outage(() => {
      ann.close(id, noon)
      ann.cancel(id)
      ann.reopen(id)
      if each(false, true) { bo.answer(id, noon, each(:if_necessary, :no)) }
      ann.close(id, noon)
    })

    due = if bo.page(id).booking?.attendees.has(bo.id) == true { with_you } else { without_you }
    expect mail_to("bo", since).filter(it => it.contains("booked")) == [due, due]
  })
}

// ## Changed details

test "a new place is mailed once to those who are booked, until the meeting is over"
    with scenarios {
  play(() => {
    (ann, bo, cy, ten) = (member("ann"), member("bo"), member("cy"), march(1, 10))
    id = ann.agreed_poll("Budget", [ten], [copy bo])
    ann.invite(id, cy)
    cy.answer(id, ten, :no)
    ann.save_details(id, Details { subject: "Budget", place: "Room 1" })
    ann.close(id, ten)

    since = once_mail_has_gone()
    for _ in 0..2 {
      ann.save_details(id, Details { subject: "Budget", place: "Room 9" })
    }

    wait(2h)
    ann.save_details(id, Details { subject: "Budget", place: "Room 3" })
    expect mail_to("bo", since) == ["ann has changed the details of “Budget”."]
    expect since.outgoing_calls("MAIL").size == 1
    expect last_as_reply(since.outgoing_calls("MAIL")).body.lines()[1..]
      == ["", "Place: Room 9", "", "https://app.example/polls/{id}"]
  })
}

test "a late mail has the details as they stand when it's sent" with scenarios {
  play(() => {
    (ann, bo, noon) = (member("ann"), member("bo"), march(2, 12))
    id = ann.agreed_poll("Budget", [noon], [bo])
    ann.close(id, noon)
    let_mail_go()

    (place, shown) = each(("Room\n9", "Place: Room 9"), (" ", ""))
    since = in_an_outage(() => {
      ann.save_details(id, Details { subject: "Budget", place: "Room 5" })
      ann.save_details(id, Details { subject: "Forecast", place })
    })

    lines = ["ann has changed the details of “Forecast”.", shown, "https://app.example/polls/{id}"]
    expect since.outgoing_calls("MAIL").size == 2
    for sent in since.outgoing_calls("MAIL") {
      expect last_as_reply([sent]).body.lines().filter(it => it != "")
        == lines.filter(it => it != "")
    }
  })
}

test "a late mail about the details only reaches someone who is still booked" with scenarios {
  play(() => {
    (ann, bo, noon) = (member("ann"), member("bo"), march(2, 12))
    id = ann.agreed_poll("Budget", [noon], [copy bo])
    ann.close(id, noon)
    let_mail_go()

    steps = [Step.cancel, :reopen, :remove_bo, :close, :cancel, :reopen, :invite_bo, :close]
    taken = each(0..=steps.size)
    since = in_an_outage(() => {
      ann.save_details(id, Details { subject: "Budget", place: "Room 9" })
      for step in steps[..taken] { step.apply(ann, bo, id) }
    })

    expect mail_to("bo", since).any(it => it.contains("details")) == (taken == 0)
    expect since.places_reached("Room 9").is_empty() == (taken > 0)
  })
}

type Revision = subject | place | note | nothing

fn Revision.apply(self, was: Details) -> Details {
  match self {
    :subject => Details { ..was, subject: "{was.subject}!" }
    :place => Details { ..was, place: if was.place.is_empty() { "Room 9" } else { "" } }
    :note => Details { ..was, note: "{was.note}!" }
    :nothing => was
  }
}

// These are the details of the meeting that someone's first screen tells them to go to.
fn expected_at(guest: Member) -> Details? {
  guest.client.send(Server.overview.current()).meetings.first().map(it => guest.page(it.id).details)
}

test "an edit mails someone exactly if it changes a meeting that they're expected at" (
  steps: Steps,
  minutes_later: u8,
) with scenarios {
  play(() => {
    (ann, bo, cy, ten) = (member("ann"), member("bo"), member("cy"), march(1, 10))
    id = ann.start_poll("Budget", [ten], optional: [copy bo, cy])
    bo.answer(id, ten, :if_necessary)
    for step in [Step.close] + steps {
      step.apply_unless_refused(ann, bo, id)
      let_mail_go()
      wait(minutes_later * 1m)
      for revision in Revision.all {
        (before, since) = (expected_at(bo), checkpoint())
        page = ann.page(id) catch _ { return }
        ann.save_details(id, revision.apply(page.details))
        due = if expected_at(bo) == before { 0 } else { 1 }
        expect mail_to("bo", since).size == due and since.outgoing_calls("MAIL").size == due
      }
    }
  })
}

// ## Floods

test "an organizer who has asked all that they may can still close and cancel" with scenarios {
  play(() => {
    (ann, bo, noon) = (member("ann"), member("bo"), march(2, 12))
    id = ann.agreed_poll("Budget", [noon], [copy bo])
    for _ in 0..99 {
      ann.cancel(id)
      ann.reopen(id)
    }

    ann.close(id, noon)
    ann.cancel(id)
    expect ann.reopen(id) fails e and e.message.contains("tomorrow")
    _ = member("cy").start_poll("Hiring", [noon], required: [bo])
    wait(15h)
    ann.reopen(id)
  })
}

test "a change that would pass the limit is refused whole, and goes through the next day"
    with scenarios, test_tabs {
  play(() => {
    (ann, bo, cy, monday) = (member("ann"), member("bo"), member("cy"), march(8, 10))
    id = ann.agreed_poll("Budget", [monday], [cy, copy bo])
    ann.close(id, monday)
    other_id = ann.agreed_poll("Review", [monday + 1h], [copy bo])
    ann.close(other_id, monday + 1h)
    for i in 0..98 {
      ann.save_details(other_id, Details { subject: "Review {i}" })
    }

    wait(1m)

    (tab, since) = (ann.client.open_tab("/polls/{id}/edit"), checkpoint())
    tab.type("Place or link", "Room 9")
    tab.click("Save details")
    expect tab.has_text(css("main"), "as many invitations and updates as one day allows")
    expect bo.page(id).details == Details { subject: "Budget" }
    expect ann.save_details(id, Details { subject: "Budget" }) succeeds
    tab.close()
    wait(15h)
    expect since.outgoing_calls("MAIL").is_empty()

    ann.save_details(id, Details { subject: "Budget", place: "Room 9" })
    expect mail_to("bo", since).size == 1 and mail_to("cy", since).size == 1
  })
}

const rounds: List<List<Step>> = [
  [:remove_bo, :invite_bo],
  [:add_time, :remove_time],
  [:cancel, :reopen],
  [:close, :cancel, :reopen],
  [:close],
]

test "whatever an organizer repeats, a guest is asked at most 100 times a day" with scenarios {
  set_time_limit(3m)
  round = each(rounds)
  play(() => {
    (ann, bo, noon) = (member("ann"), member("bo"), march(2, 12))
    since = checkpoint()
    var id = ann.agreed_poll("Budget", [noon], [copy bo])
    for i in 1..=110 {
      for step in round {
        wait(1s)
        step.apply_unless_refused(ann, bo, id)
      }

      if ann.page(id).stage.status != :open {
        id = ann.agreed_poll("Budget", [noon + i * 1h], [copy bo]) catch _ { break }
      }
    }

    expect mail_to("bo", since)
        .count(it => not it.contains("booked") and not it.contains("canceled"))
      == 100
  })
}

// ## Guests of a booked meeting

test "a late invitation says that the time is booked, and is dropped once the meeting has begun"
    with scenarios {
  play(() => {
    (ann, bo, cy, ten) = (member("ann"), member("bo"), member("cy"), march(1, 10))
    id = ann.book("Budget", ten, required: [bo])
    let_mail_go()
    has_begun = each(false, true)
    since = in_an_outage(() => {
      ann.invite(id, cy)
      if has_begun { wait(1h) }
    })

    wait(10m)
    due = "ann has invited you to “Budget”. Its time is already booked."
    expect mail_to("cy", since) == if has_begun { [] } else { [due] }
  })
}

const not_expected = "You're no longer expected at your meeting on 2027-03-08 at 10:00 UTC."

test "someone who is removed while booked gets only the time, unless they have it back"
    with scenarios {
  play(() => {
    (ann, bo, cy, monday) = (member("ann"), member("bo"), member("cy"), march(8, 10))
    id = ann.book("Budget", monday, required: [copy bo], optional: [copy cy])
    ann.save_details(id, Details { subject: "Budget", place: "Room 9" })
    cy.drop_out(id)
    let_mail_go()

    (is_invited, has_joined) = each((false, false), (true, false), (true, true))
    since = in_an_outage(() => {
      for guest in [copy bo, copy cy] { ann.remove(id, guest) }
      if is_invited { ann.invite(id, bo) }
      if has_joined { bo.join(id) }
    })

    expect mail_to("bo", since).filter(it => not it.contains("invited"))
      == if has_joined { [] } else { [not_expected] }
    expect mail_to("cy", since).is_empty() and since.places_reached("Room 9").is_empty()
    if not is_invited { expect since.places_reached("Budget").is_empty() }
  })
}

test "the mail about being removed while booked outlasts four days of outage" with scenarios {
  play(() => {
    (ann, bo) = (member("ann"), member("bo"))
    id = ann.book("Budget", march(8, 10), required: [copy bo])
    let_mail_go()
    since = in_an_outage(() => {
      ann.remove(id, bo)
      wait(96h)
    })

    wait(10m)
    expect mail_to("bo", since) == [not_expected]
  })
}

// ## Another meeting at the time that was lost

// The subject and the first line of each of Bo's mails that gives only a time.
fn bare_mail(since: Checkpoint) -> List<(Text, Text)> {
  lines = mail_to("bo", since)
  var found = List<(Text, Text)>()
  for i, sent in since.outgoing_calls("MAIL bo@") {
    if lines[i].contains("UTC") { found.push((sent.header("subject"), lines[i])) }
  }

  found
}

test "a late mail about a canceling doesn't seem to call off the meeting that took its place"
    with scenarios {
  play(() => {
    (ann, bo, ten) = (member("ann"), member("bo"), march(15, 10))
    id = ann.book("Talk", ten, required: [copy bo])
    let_mail_go()
    sequel = each("same time", "later", "same poll")
    since = in_an_outage(() => {
      ann.cancel(id)
      if sequel == "same poll" {
        ann.reopen(id)
        ann.close(id, ten)
      } else {
        ann.delete(id)
        _ = ann.book("Talk", if sequel == "later" { ten + 30m } else { ten }, required: [copy bo])
      }
    })

    expect mail_to("bo", since).has("ann has booked a time for “Talk”.")
    expect bare_mail(since) == match sequel {
      "same time" => [
        (
          "Canceled: your earlier booking for 2027-03-15 at 10:00 UTC",
          "Your earlier booking for 2027-03-15 at 10:00 UTC has been canceled. "
            + "You're still booked for “Talk” at that time.",
        ),
      ]
      "later" => [
        (
          "Canceled: your meeting on 2027-03-15 at 10:00 UTC",
          "Your meeting on 2027-03-15 at 10:00 UTC has been canceled.",
        ),
      ]
      else => []
    }
  })
}

test "a late mail about a removal names the meeting that took its place, while that stands"
    with scenarios {
  play(() => {
    (ann, bo, cy, ten) = (member("ann"), member("bo"), member("cy"), march(15, 10))
    id = ann.book("Talk", ten, required: [copy bo])
    let_mail_go()
    stands = each(true, false)
    since = in_an_outage(() => {
      ann.remove(id, bo)
      panel = cy.book("Panel", ten, required: [copy bo])
      if not stands { cy.cancel(panel) }
    })

    due = if stands {
      "You're no longer expected at your earlier booking for 2027-03-15 at 10:00 UTC. "
        + "You're still booked for “Panel” at that time."
    } else {
      "You're no longer expected at your meeting on 2027-03-15 at 10:00 UTC."
    }

    expect bare_mail(since).map(it => it.1) == [due]
    expect mail_to("bo", since).has("cy has canceled “Panel”.") == not stands
    expect since.places_reached("Talk").is_empty()
  })
}

test "a late mail about a removal names a meeting of two hours that has the same start"
    with scenarios {
  play(() => {
    (ann, bo, cy, ten) = (member("ann"), member("bo"), member("cy"), march(15, 10))
    id = ann.book("Talk", ten, required: [copy bo])
    let_mail_go()
    since = in_an_outage(() => {
      ann.remove(id, bo)
      asked = Proposal { ..proposal_for("Panel", [ten], [copy bo]), minutes: 120 }
      panel = cy.create(asked)
      bo.answer(panel, ten, :yes)
      cy.close(panel, ten)
    })

    due = "You're no longer expected at your earlier booking for 2027-03-15 at 10:00 UTC. "
      + "You're still booked for “Panel” at that time."
    expect bare_mail(since).map(it => it.1) == [due]
  })
}

// Each way to lose a time and be told nothing else, with the mail's label and its sentence.
table Loss              | label: Str           | sentence: Str {
  canceled_and_deleted  | "Canceled"           | "Your … has been canceled."
  canceled_and_reopened | "Canceled"           | "Your … has been canceled."
  removed               | "No longer expected" | "You're no longer expected at your …."
  moved_and_canceled    | "Moved"              | "Your … has moved, so you're no longer expected then."
  moved_and_removed     | "Moved"              | "Your … has moved, so you're no longer expected then."
}

fn Loss.bring_about(self, ann: Member, bo: Member, id: Text) {
  if self is :moved_and_canceled | :moved_and_removed {
    ann.search(id, [march(16, 10)])
    bo.answer(id, march(16, 10), :yes)
    ann.move(id, march(16, 10))
  }

  if self is :removed | :moved_and_removed { ann.remove(id, bo) } else { ann.cancel(id) }
  if self == :canceled_and_deleted { ann.delete(id) }
  if self == :canceled_and_reopened { ann.reopen(id) }
}

type Panel = booked | joined | moved_there | overlapping | moved_away | dropped_out | hidden

fn Panel.arrange(self, ann: Member, bo: Member, cy: Member, ten: Moment) {
  start = if self is :moved_there | :overlapping { ten - 30m } else { ten }
  guest = if self is :joined | :hidden { ann } else { bo }
  id = cy.book("Panel", start, optional: [copy guest])
  match self {
    :joined => {
      cy.invite(id, bo)
      bo.join(id)
    }
    :moved_there | :moved_away => {
      cy.search(id, [start + 30m])
      bo.answer(id, start + 30m, :yes)
      cy.move(id, start + 30m)
    }
    :dropped_out => bo.drop_out(id)
    else => {}
  }

  cy.save_details(id, Details { subject: "Hiring\npanel" })
}

test "a mail that gives only a time names a meeting just if its reader's first screen has one then"
    with scenarios {
  (loss, panel) = (each(Loss.all), each(Panel.all))
  play(() => {
    (ann, bo, cy, ten) = (member("ann"), member("bo"), member("cy"), march(15, 10))
    id = ann.book("Talk", ten, required: [copy bo])
    let_mail_go()
    since = in_an_outage(() => {
      loss.bring_about(ann, bo, id)
      panel.arrange(ann, bo, cy, ten)
    })

    is_booked = bo.client.send(Server.overview.current()).meetings.any(it => it.span.start == ten)
    lost = "{if is_booked { "earlier booking for" } else { "meeting on" }} 2027-03-15 at 10:00 UTC"
    more = if is_booked { " You're still booked for “Hiring panel” at that time." } else { "" }
    expect bare_mail(since).filter(it => it.0.contains("03-15"))
      == [("{loss.label}: your {lost}", loss.sentence.replace("…", lost) + more)]
  })
}
