import calls { Edit }
import tasks
import server/scenarios { wait }
import ./account { signed_in }
import ./helpers { march, member }
import ./main { play }
import ./organizing
import ./polls { Invitee }
import ./topic { Details }

with scenarios

test "canceling a meeting restores the answers that it alone had suspended, as they were" {
  play(() => {
    (ann, bo, cy) = (member("Ann"), member("Bo"), member("Cy"))
    times = [march(2, 12), march(2, 12, 30), march(2, 13)]
    hiring = cy.agreed_poll("Hiring", times, [copy bo])
    bo.answer(hiring, times[0], :if_necessary)
    budget = ann.agreed_poll("Budget", [times[0]], [copy bo])
    review = ann.agreed_poll("Review", [times[2]], [copy bo])
    ann.close(budget, times[0])
    ann.close(review, times[2])

    ann.cancel(budget)
    expect times.map(it => cy.replies(hiring, it))
      == ["agreed: yes, if_necessary", "ruled_out: yes, (yes)", "ruled_out: yes, (yes)"]

    // Bo changes his mind while his answer is suspended, so his old yes mustn't come back.
    bo.answer(hiring, times[2], :no)
    ann.cancel(review)
    expect times.map(it => cy.replies(hiring, it))
      == ["agreed: yes, if_necessary", "agreed: yes, yes", "ruled_out: yes, no"]
  })
}

test "a reopened poll has its answers, but not a time that has been taken meanwhile" {
  play(() => {
    (ann, bo, noon, three) = (member("Ann"), member("Bo"), march(2, 12), march(2, 15))
    id = ann.agreed_poll("Budget", [noon, three], [copy bo])
    ann.close(id, noon)
    ann.cancel(id)
    expect ann.page(id).booking is none
    expect bo.answer(id, noon, :no) fails e and e.message == "This poll has been canceled."

    bo.close(bo.start_poll("Dentist", [noon], optional: [copy ann]), noon)
    ann.reopen(id)
    expect ann.close(id, noon) fails e and e.message.contains("is now booked")
    ann.close(id, three)
  })
}

test "only the organizer cancels, reopens or deletes, and a booked meeting isn't deleted" {
  play(() => {
    (ann, bo, noon) = (member("Ann"), member("Bo"), march(2, 12))
    id = ann.agreed_poll("Budget", [noon], [copy bo])
    ann.close(id, noon)
    expect bo.cancel(id) fails e and e.kind is :forbidden
    later_calls = [Server.canceling.reopen(id), Server.canceling.delete(id)]
    for call in later_calls {
      expect ann.client.send(call) fails e and e.message.contains("Only a canceled poll")
    }

    ann.cancel(id)
    for call in later_calls { expect bo.client.send(call) fails e and e.kind is :forbidden }
    ann.delete(id)
    expect bo.page(id) fails e and e.kind is :not_found
  })
}

test "a meeting isn't canceled from a screen that's behind, or once it's over" {
  play(() => {
    (ann, bo, ten) = (member("Ann"), member("Bo"), march(1, 10))
    id = ann.agreed_poll("Budget", [ten], [bo])
    while_open = Seen.of(ann.page(id).stage)
    ann.close(id, ten)
    expect ann.client.send(Server.canceling.cancel(while_open)) fails e
      and e.code == "changed_elsewhere"
    wait(2h)
    expect ann.cancel(id) fails e and e.message == "This meeting has already taken place."
  })
}

// ## While the organizer is disabled

test "someone who is booked can cancel a disabled organizer's meeting, and gains nothing else" {
  play(() => {
    (ann, bo, cy, di) = (member("Ann"), member("Bo"), member("Cy"), member("Di"))
    noon = march(2, 12)
    budget = ann.agreed_poll("Budget", [noon], [copy bo])
    id = di.start_poll("Review", [noon], required: [copy bo], optional: [copy cy])
    bo.answer(id, noon, :yes)
    cy.answer(id, noon, :no)
    di.close(id, noon)
    expect bo.cancel(id) fails e and e.kind is :forbidden

    di.set_disabled(true)
    expect cy.cancel(id) fails e and e.kind is :forbidden
    canceling = Server.canceling.cancel(Seen.of(bo.page(id).stage))
    expect signed_in("admin").send(canceling) fails e
      and e.message == "There's no such poll, or you aren't part of it."
    expect ann.replies(budget, noon) == "ruled_out: yes, (yes)"

    bo.client.send(canceling)
    expect ann.replies(budget, noon) == "agreed: yes, yes"
    for call in [Server.canceling.reopen(id), Server.canceling.delete(id)] {
      expect bo.client.send(call) fails e and e.kind is :forbidden
    }
  })
}

test "a guest can join a disabled organizer's meeting, and then cancel it" {
  play(() => {
    (cy, di) = (member("Cy"), member("Di"))
    id = di.start_poll("Review", [march(2, 12)], optional: [copy cy])
    di.close(id, march(2, 12))
    di.set_disabled(true)
    cy.join(id)
    cy.cancel(id)
    expect cy.page(id).stage.status == :canceled
  })
}

test "any guest can cancel a disabled organizer's open poll but not change it, and it can be reopened" {
  play(() => {
    (bo, cy, di, noon) = (member("Bo"), member("Cy"), member("Di"), march(2, 12))
    id = di.start_poll("Review", [noon, march(3, 12)], optional: [copy cy])
    cy.answer(id, noon, :if_necessary)
    expect cy.cancel(id) fails e and e.kind is :forbidden

    di.set_disabled(true)
    changes = [
      Server.organizing.add_time(id, march(4, 12)),
      Server.organizing.remove_time(id, noon),
      Server.organizing.invite(id, Invitee { user_id: bo.id, is_required: true }),
      Server.organizing.set_required(id, Invitee { user_id: di.id, is_required: false }),
      Server.organizing.remove_guest(id, cy.id),
    ]

    for call in changes { expect cy.client.send(call) fails e and e.kind is :forbidden }
    renamed = Edit.of(Details { subject: "Review" }, Details { subject: "Party" })
    expect cy.client.send(Server.organizing.update_details(id, renamed)) fails e
      and e.kind is :forbidden
    expect cy.close(id, noon) fails e and e.kind is :forbidden
    cy.cancel(id)

    di.set_disabled(false)
    signed_in("Di").send(Server.canceling.reopen(id))
    expect cy.replies(id, noon) == "agreed: yes, if_necessary"
  })
}

test "someone who is booked can cancel a disabled organizer's meeting until it's over" {
  play(() => {
    (bo, di, ten) = (member("Bo"), member("Di"), march(1, 10))
    id = di.agreed_poll("Review", [ten], [copy bo])
    di.close(id, ten)
    di.set_disabled(true)
    wait(110m)
    if each(false, true) { return bo.cancel(id) }
    wait(10m)
    expect bo.cancel(id) fails e and e.message == "This meeting has already taken place."
  })
}

test "of two people who cancel a disabled organizer's meeting at once, one is told that it's done" {
  play(() => {
    (di, guests, noon) = (member("Di"), [member("Bo"), member("Cy")], march(2, 12))
    id = di.agreed_poll("Review", [noon], guests)
    di.close(id, noon)
    canceling = Server.canceling.cancel(Seen.of(di.page(id).stage))
    di.set_disabled(true)
    simulate(only: [], () => {
      replies = tasks.map_index(2, i => guests[i].client.post_call(canceling))
      expect replies.count(it => it.status() == 200) == 1
      expect replies.count(it => it.contains("This has already been canceled.")) == 1
    })
  })
}
