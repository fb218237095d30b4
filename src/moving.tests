import server/scenarios { wait }
import ./answers
import ./helpers { in_an_outage, mail_to, march, member, once_mail_has_gone }
import ./main { play }
import ./organizing

with scenarios

const monday = march(8, 10)
const tuesday = march(9, 10)

test "a search has the poll's other times and their answers, while the meeting stands" {
  play(() => {
    (ann, bo, cy) = (member("Ann"), member("Bo"), member("Cy"))
    id = ann.agreed_poll("Budget", [monday, tuesday], [copy bo])
    hiring = cy.agreed_poll("Hiring", [monday], [copy bo])
    ann.close(id, monday)
    ann.search(id, [monday + 30m])
    expect ann.search(id) fails e and e.message == "You're already looking for a new time."
    expect bo.page(id).best_first == [tuesday, monday + 30m]

    bo.answer(id, monday + 30m, :yes)
    expect [monday + 30m, tuesday].map(it => bo.replies(id, it))
      == ["agreed: yes, yes", "agreed: yes, yes"]
    expect bo.page(id).times.size == 2 and bo.page(id).best_first == [monday + 30m, tuesday]
    expect bo.coming(id) == "Ann, Bo" and cy.replies(hiring, monday) == "ruled_out: yes, (yes)"

    ann.keep_time(id)
    expect ann.keep_time(id) fails e and e.message == "This meeting isn't looking for a new time."
    expect bo.answer(id, tuesday, :no) fails e and e.message.contains("has closed")
    expect bo.page(id).times.is_empty() and bo.coming(id) == "Ann, Bo"
    ann.search(id)
    expect bo.replies(id, monday + 30m) == "agreed: yes, yes"
  })
}

test "the booked time can't be removed or answered as one of a search's, though all others can" {
  play(() => {
    (ann, bo, cy) = (member("Ann"), member("Bo"), member("Cy"))
    id = ann.book("Budget", monday, required: [copy bo])
    ann.invite(id, cy)
    ann.search(id, [tuesday])
    for guest in [copy bo, copy cy] {
      expect guest.answer(id, monday, :no) fails e
        and e.message == "The meeting is already booked for that time."
    }

    cy.client.send(Server.answers.decline_rest(id, [monday, tuesday]))
    expect ann.replies(id, tuesday) == "waiting: yes, -, no"
      and cy.page(id).booking?.awaits_me == true
    expect ann.close(id, tuesday) fails e and e.message.contains("has closed")

    ann.client.send(Server.organizing.remove_time(id, tuesday))
    expect ann.client.send(Server.organizing.remove_time(id, monday)) fails e
      and e.message == "The booked time can't be removed."
  })
}

test "a search counts toward the 50 open polls, and its answers outlast the meeting" {
  play(() => {
    (ann, bo) = (member("Ann"), member("Bo"))
    id = ann.book("Budget", monday, required: [copy bo])
    others = List.filled_by(50, _ => ann.start_poll("Review", [monday], required: [copy bo]))
    full = "You have 50 open polls. Close or cancel one first."
    expect ann.search(id) fails e and e.message == full
    ann.cancel(others[0])
    ann.search(id, [tuesday])
    expect ann.start_poll("Review", [monday], required: [copy bo]) fails e and e.message == full
    expect ann.client.send(Server.canceling.reopen(others[0])) fails e and e.message == full

    bo.answer(id, tuesday, :if_necessary)
    ann.cancel(id)
    expect ann.replies(others[1], monday) == "waiting: yes, -"
    ann.client.send(Server.canceling.reopen(id))
    expect [monday, tuesday].map(it => ann.replies(id, it))
      == ["agreed: yes, yes", "agreed: yes, if_necessary"]
    ann.close(id, monday)
    expect ann.page(id).booking?.is_searching == false
  })
}

test "a search no longer counts toward them once its meeting has begun" {
  play(() => {
    (ann, bo) = (member("Ann"), member("Bo"))
    ann.search(ann.book("Budget", march(1, 10), required: [copy bo]))
    wait(1h)
    for _ in 0..50 { _ = ann.start_poll("Review", [monday], required: [copy bo]) }
  })
}

// ## Mail

const still_stands = "ann is looking for a new time for “Budget”. The meeting still stands, unless you hear that it has moved."

test "guests are mailed as a search starts, and once for its new times, but not as it ends" {
  play(() => {
    (ann, bo, cy) = (member("ann"), member("bo"), member("cy"))
    id = ann.book("Budget", monday, required: [bo])
    ann.invite(id, cy)  // He has yet to answer for Monday, which isn't one of the search's times.
    since = once_mail_has_gone()
    ann.search(id)
    expect mail_to("bo", since) == [still_stands] and mail_to("cy", since) == [still_stands]

    for start in [tuesday, tuesday + 1h] { ann.client.send(Server.organizing.add_time(id, start)) }
    for name in ["bo", "cy"] {
      expect mail_to(name, since)[1..] == ["ann has proposed more times for “Budget”."]
    }

    ann.keep_time(id)
    wait(10s)
    expect since.outgoing_calls("MAIL").size == 4

    too_late = in_an_outage(() => {
      ann.search(id)
      ann.keep_time(id)
    })

    expect too_late.outgoing_calls("MAIL").is_empty()
  })
}
