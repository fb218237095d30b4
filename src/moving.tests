import tasks
import server/scenarios { kill, start, wait }
import ./account { signed_in }
import ./answers
import ./attending
import ./helpers { Member, in_an_outage, let_mail_go, mail_to, march, member, once_mail_has_gone }
import ./main { play }
import ./canceling
import ./closing

with scenarios

const monday = march(8, 10)
const tuesday = march(9, 10)

test "a search has the poll's other times and their answers, while the meeting stands" {
  play(() => {
    (ann, bo, cy) = (member("Ann"), member("Bo"), member("Cy"))
    id = ann.agreed_poll("Budget", [monday, tuesday], [copy bo])
    hiring = cy.agreed_poll("Hiring", [monday], [copy bo])
    ann.close(id, monday)
    ann.search(id, [monday + 30m])
    expect ann.search(id) fails e and e.message == "You're already looking for a new time."
    expect bo.page(id).best_first == [tuesday, monday + 30m]

    bo.answer(id, monday + 30m, :yes)
    expect [monday + 30m, tuesday].map(it => bo.replies(id, it))
      == ["agreed: yes, yes", "agreed: yes, yes"]
    expect bo.page(id).times.size == 2 and bo.page(id).best_first == [monday + 30m, tuesday]
    expect bo.coming(id) == "Ann, Bo" and cy.replies(hiring, monday) == "ruled_out: yes, (yes)"

    ann.keep_time(id)
    expect ann.keep_time(id) fails e and e.message == "This meeting isn't looking for a new time."
    expect bo.answer(id, tuesday, :no) fails e and e.message.contains("has closed")
    expect bo.page(id).times.is_empty() and bo.coming(id) == "Ann, Bo"
    ann.search(id)
    expect bo.replies(id, monday + 30m) == "agreed: yes, yes"
  })
}

test "the booked time can't be removed or answered as one of a search's, though all others can" {
  play(() => {
    (ann, bo, cy) = (member("Ann"), member("Bo"), member("Cy"))
    id = ann.book("Budget", monday, required: [copy bo])
    ann.invite(id, cy)
    ann.search(id, [tuesday])
    for guest in [copy bo, copy cy] {
      expect guest.answer(id, monday, :no) fails e
        and e.message == "The meeting is already booked for that time."
    }

    cy.client.send(Server.answers.decline_rest(id, [monday, tuesday]))
    expect ann.replies(id, tuesday) == "waiting: yes, -, no"
      and cy.page(id).booking?.awaits_me == true
    expect ann.close(id, tuesday) fails e and e.message.contains("has closed")

    ann.remove_time(id, tuesday)
    expect ann.remove_time(id, monday) fails e and e.message == "The booked time can't be removed."
  })
}

test "a search counts toward the 50 open polls, and its answers outlast the meeting" {
  play(() => {
    (ann, bo) = (member("Ann"), member("Bo"))
    id = ann.book("Budget", monday, required: [copy bo])
    others = List.filled_by(50, _ => ann.start_poll("Review", [monday], required: [copy bo]))
    full = "You have 50 open polls. Close or cancel one first."
    expect ann.search(id) fails e and e.message == full
    ann.cancel(others[0])
    ann.search(id, [tuesday])
    expect ann.start_poll("Review", [monday], required: [copy bo]) fails e and e.message == full
    expect ann.reopen(others[0]) fails e and e.message == full

    bo.answer(id, tuesday, :if_necessary)
    ann.cancel(id)
    expect ann.replies(others[1], monday) == "waiting: yes, -"
    ann.reopen(id)
    expect [monday, tuesday].map(it => ann.replies(id, it))
      == ["agreed: yes, yes", "agreed: yes, if_necessary"]
    ann.close(id, monday)
    expect ann.page(id).booking?.is_searching == false
  })
}

test "a search no longer counts toward the 50 open polls once its meeting has begun" {
  play(() => {
    (ann, bo) = (member("Ann"), member("Bo"))
    ann.search(ann.book("Budget", march(1, 10), required: [copy bo]))
    wait(1h)
    for _ in 0..50 { _ = ann.start_poll("Review", [monday], required: [copy bo]) }
  })
}

// ## Moving

test "a move that someone required can no longer make is refused, and the meeting stands" {
  play(() => {
    (ann, bo, di) = (member("ann"), member("bo"), member("di"))
    id = ann.book("Budget", monday, required: [copy bo])
    ann.search(id, [tuesday])
    bo.answer(id, tuesday, :yes)
    moving = Server.moving.move(Seen.of(ann.time(id, tuesday).plan))
    _ = di.book("Review", tuesday, required: [copy bo])
    expect ann.client.send(moving) fails e
      and e.message == "bo is required, and is now booked at that time."
    expect ann.coming(id) == "ann, bo" and ann.page(id).stage.booked_start == monday
    expect ann.page(id).booking?.is_searching == true

    since = once_mail_has_gone()
    ann.keep_time(id)
    expect mail_to("bo", since).is_empty() and bo.answer(id, tuesday, :no) fails _
    expect ann.client.send(moving) fails e and e.message.contains("isn't looking for a new time")
  })
}

const with_you = "ann has moved “Budget”. You're booked for its new time."
const without_you = "ann has moved “Budget”. It has moved without you."

test "a move books whomever closing would, and frees the old time" {
  play(() => {
    (ann, bo, cy, di, ed) = (member("ann"), member("bo"), member("cy"), member("di"), member("ed"))
    id = ann.start_poll("Budget", [monday], required: [copy bo], optional: [copy cy, copy di])
    for guest in [copy bo, copy cy] { guest.answer(id, monday, :yes) }
    di.answer(id, monday, :no)
    ann.close(id, monday)
    eds_poll = ed.agreed_poll("Hiring", [monday], [copy cy])
    ann.search(id, [tuesday])
    di.answer(id, tuesday, :yes)
    cy.answer(id, tuesday, :no)
    expect ann.move(id, tuesday) fails e and e.message.contains("bo is required, and hasn't")
    bo.answer(id, tuesday, :yes)
    di.set_disabled(true)
    expect ann.move(id, tuesday) fails e and e.message.contains("di's account is disabled")
    expect ed.replies(eds_poll, monday) == "ruled_out: yes, (yes)"

    di.set_disabled(false)
    since = once_mail_has_gone()
    ann.move(id, tuesday)
    expect ann.coming(id) == "ann, bo, di" and ann.page(id).stage.booked_start == tuesday
    expect ann.page(id).booking?.is_searching == false
    expect ed.replies(eds_poll, monday) == "agreed: yes, yes"
    expect ["bo", "cy", "di"].map(it => mail_to(it, since))
      == [[with_you], [without_you], [with_you]]
  })
}

test "a move is refused once if its people have changed, and so is a choice about the old time" {
  play(() => {
    (ann, bo, cy) = (member("Ann"), member("Bo"), member("Cy"))
    id = ann.book("Budget", monday, optional: [copy bo, copy cy])
    cy.drop_out(id)
    ann.search(id, [tuesday])
    (plan, stage, joining) = (ann.time(id, tuesday).plan, ann.page(id).stage, cy.plan_to_join(id))
    bo.answer(id, tuesday, :yes)
    expect ann.client.send(Server.moving.move(Seen.of(plan))) fails e
      and e.code == "changed_elsewhere"

    ann.move(id, tuesday)
    ann.search(id)
    for (who, call) in [
      (copy ann, Server.moving.keep_time(Seen.of(stage))),
      (copy bo, Server.attending.drop_out(Seen.of(stage))),
      (copy cy, Server.attending.decline(Seen.of(stage))),
      (copy cy, Server.attending.join(Seen.of(joining))),
    ] {
      expect who.client.send(call) fails e and e.code == "changed_elsewhere"
    }
  })
}

test "only the organizer searches or moves, and nothing but canceling works once it has begun" {
  play(() => {
    (ann, bo, cy, mal) = (member("Ann"), member("Bo"), member("Cy"), member("Mal"))
    id = ann.book("Budget", march(1, 10), optional: [copy bo, copy cy])
    cy.drop_out(id)
    expect bo.search(id) fails e and e.kind is :forbidden
    ann.search(id, [tuesday])
    stage = Seen.of(ann.page(id).stage)
    for_organizer = [
      Server.moving.start_search(id),
      Server.moving.keep_time(stage),
      Server.moving.move(Seen.of(ann.time(id, tuesday).plan)),
    ]
    for_cy = [Server.attending.join(Seen.of(cy.plan_to_join(id))), Server.attending.decline(stage)]
    dropping_out = Server.attending.drop_out(stage)
    for call in for_organizer { expect bo.client.send(call) fails e and e.kind is :forbidden }
    for call in for_organizer[..] + for_cy + [copy dropping_out] {
      for outsider in [copy mal.client, signed_in("admin")] {
        expect outsider.send(call) fails e
          and e.message == "There's no such poll, or you aren't part of it."
      }
    }

    wait(1h)
    begun = "This meeting has already begun."
    for call in for_organizer { expect ann.client.send(call) fails e and e.message == begun }
    for call in for_cy { expect cy.client.send(call) fails e and e.message == begun }
    expect bo.client.send(dropping_out) fails e and e.message == begun
    expect bo.answer(id, tuesday, :yes) fails e and e.message.contains("has closed")
    expect ann.page(id).times.is_empty() and cy.page(id).joining is none
    ann.client.send(Server.canceling.cancel(stage))
  })
}

// ## Mail

const still_stands = "ann is looking for a new time for “Budget”. The meeting still stands, unless you hear that it has moved."

test "guests are mailed as a search starts, and once for its new times, but not as it ends" {
  play(() => {
    (ann, bo, cy) = (member("ann"), member("bo"), member("cy"))
    id = ann.book("Budget", monday, required: [bo])
    ann.invite(id, cy)  // He has yet to answer for Monday, which isn't one of the search's times.
    since = once_mail_has_gone()
    ann.search(id)
    expect mail_to("bo", since) == [still_stands] and mail_to("cy", since) == [still_stands]

    for time in [tuesday, tuesday + 1h] { ann.add_time(id, time) }
    for name in ["bo", "cy"] {
      expect mail_to(name, since)[1..] == ["ann has proposed more times for “Budget”."]
    }

    ann.keep_time(id)
    let_mail_go()
    expect since.outgoing_calls("MAIL").size == 4

    too_late = in_an_outage(() => {
      ann.search(id)
      ann.keep_time(id)
    })

    expect too_late.outgoing_calls("MAIL").is_empty()
  })
}

type Sequel = nothing | cancel | delete | remove_cy | move_back | move_back_without_cy

// Ann's meeting has just moved from Monday to Tuesday, without Cy.
fn Sequel.apply(self, ann: Member, cy: Member, id: Text) {
  if self is :cancel | :delete { ann.cancel(id) }
  if self == :delete { ann.delete(id) }
  if self == :remove_cy { ann.remove(id, cy) }
  if self is :move_back | :move_back_without_cy {
    ann.search(id)
    if self == :move_back_without_cy { cy.answer(id, monday, :no) }
    ann.move(id, monday)
  }
}

test "whoever a move leaves out hears of it, however late, unless they have that time back" {
  play(() => {
    (ann, cy) = (member("ann"), member("cy"))
    id = ann.book("Budget", monday, optional: [copy cy])
    ann.search(id, [tuesday])
    let_mail_go()
    sequel = each(Sequel.all)
    since = in_an_outage(() => {
      ann.move(id, tuesday)
      sequel.apply(ann, cy, id)
      if sequel == :nothing { wait(96h) }
    })

    wait(10m)
    only_the_time =
      "Your meeting on 2027-03-08 at 10:00 UTC has moved, so you're no longer expected then."
    expect mail_to("cy", since).filter(it => it.contains("moved")) == match sequel {
      :nothing => [without_you]
      :cancel | :delete | :remove_cy => [only_the_time]
      :move_back => [with_you]  // This is for the second move.
      :move_back_without_cy => [without_you, without_you]
    }

    if sequel is :delete | :remove_cy { expect since.places_reached("Budget").is_empty() }
  })
}

test "a search and an invitation count toward the daily limit, which stops no move or removal" {
  play(() => {
    (ann, bo) = (member("ann"), member("bo"))
    id = ann.start_poll("Budget", [monday, tuesday], optional: [copy bo])
    bo.answer(id, tuesday, :yes)
    ann.close(id, monday)
    for _ in 0..98 {
      ann.search(id)
      ann.keep_time(id)
    }

    ann.search(id)
    ann.move(id, tuesday)
    expect ann.search(id) fails e and e.message.contains("tomorrow")
    expect ann.page(id).booking?.is_searching == false
    ann.remove(id, bo)
    expect ann.invite(id, bo) fails e and e.message.contains("tomorrow")
  })
}

// ## Races and crashes

test "when a move races with a booking for the same person, the loser keeps what it had" {
  play(() => {
    (ann, bo, di) = (member("Ann"), member("Bo"), member("Di"))
    id = ann.book("Budget", monday, required: [copy bo])
    ann.search(id, [tuesday])
    bo.answer(id, tuesday, :yes)
    review = di.agreed_poll("Review", [tuesday], [copy bo])
    moving = Server.moving.move(Seen.of(ann.time(id, tuesday).plan))
    closing = Server.closing.close(Seen.of(di.time(review, tuesday).plan))
    simulate(only: [], () => {
      replies = tasks.map_index(2, i => {
        if i == 0 { ann.client.post_call(moving) } else { di.client.post_call(closing) }
      })

      expect replies.count(it => it.contains("Bo is required, and is now booked")) == 1
      has_moved = replies[0].status() == 200
      expect bo.page(id).stage.booked_start == if has_moved { tuesday } else { monday }
      expect bo.coming(id) == "Ann, Bo" and (bo.page(review).booking is none) == has_moved
    })
  })
}

test "a meeting moves whole or not at all, even if the server crashes or its disk fails" {
  play(() => {
    (ann, bo, cy) = (member("Ann"), member("Bo"), member("Cy"))
    id = ann.book("Budget", monday, optional: [copy bo])
    ann.invite(id, cy)
    ann.search(id, [tuesday])
    cy.answer(id, tuesday, :yes)
    moving = Server.moving.move(Seen.of(ann.time(id, tuesday).plan))
    _ = simulate(() => ann.client.post_call(moving))
    kill()
    start([])
    page = ann.page(id)
    found = (page.stage.booked_start, ann.coming(id), page.booking?.is_searching)
    expect found == (some(monday), "Ann, Bo", some(true))
      or found == (some(tuesday), "Ann, Cy", some(false))
  })
}
