import tasks
import test_tabs { css }
import server/scenarios { wait }
import ./account { signed_in }
import ./helpers {
  Member, in_an_outage, let_mail_go, mail_to, march, member, once_mail_has_gone, proposal_for,
  warnings_in,
}
import ./main { play }
import ./polls { Proposal }

with scenarios

const monday = march(8, 10)

test "an optional guest who drops out has said no and is free, and the organizer is mailed once" {
  play(() => {
    (ann, bo, cy) = (member("ann"), member("bo"), member("cy"))
    talk = ann.book("Talk", monday, optional: [copy bo])
    panel = cy.agreed_poll("Panel", [monday + 30m], [copy bo])
    expect cy.replies(panel, monday + 30m) == "ruled_out: yes, (yes)"

    since = once_mail_has_gone()
    bo.drop_out(talk)
    expect ann.coming(talk) == "ann" and cy.replies(panel, monday + 30m) == "agreed: yes, yes"
    expect bo.drop_out(talk) fails e and e.message == "You aren't booked for this meeting."
    expect mail_to("ann", since) == ["bo has dropped out of “Talk”."]
    expect since.outgoing_calls("MAIL").size == 1

    ann.cancel(talk)
    ann.reopen(talk)
    expect ann.replies(talk, monday) == "agreed: yes, no"
  })
}

test "someone who is required can't drop out, and is told what to do instead" {
  play(() => {
    (ann, bo) = (member("Ann"), member("Bo"))
    id = ann.book("Talk", monday, required: [copy bo])
    ask = "You're required, so ask the organizer if you need to drop out."
    expect bo.drop_out(id) fails e and e.message == ask
    expect ann.drop_out(id) fails e and e.message.contains("make yourself optional")
    expect ann.coming(id) == "Ann, Bo"
  })
}

test "the last one in a meeting can't drop out, and nor can anyone once it has begun" {
  play(() => {
    (ann, bo, cy, ten) = (member("Ann"), member("Bo"), member("Cy"), march(1, 10))
    lunch = proposal_for("Lunch", [ten], optional: [copy bo, copy cy])
    id = ann.create(Proposal { ..lunch, is_organizer_required: false })
    for guest in [copy bo, copy cy] { guest.answer(id, ten, :yes) }
    expect bo.drop_out(id) fails e and e.message == "This poll has no booked meeting."
    ann.close(id, ten)
    if each(false, true) {
      wait(1h)
      expect bo.drop_out(id) fails e and e.message == "This meeting has already begun."
    } else {
      cy.set_disabled(true)  // That doesn't hold up anyone else.
      bo.drop_out(id)
      cy.set_disabled(false)
      cy_again = Member { id: cy.id, client: signed_in("Cy") }
      expect cy_again.drop_out(id) fails e
        and e.message == "That would leave nobody in the meeting."
    }
  })
}

test "the page lets an optional guest drop out, and tells a required one whom to ask"
    with test_tabs {
  play(() => {
    (ann, bo, cy) = (member("Ann"), member("Bo"), member("Cy"))
    id = ann.book("Talk", monday, required: [copy cy], optional: [copy bo])
    (optional, required) = (bo.open_poll(id), cy.open_poll(id))
    expect required.has_text(css(".attendance"), "ask the organizer")
    expect not required.is_visible("Drop out")

    for label in ["Drop out", "Stay in it"] { optional.click(label) }
    expect ann.coming(id) == "Ann, Cy, Bo"
    for label in ["Drop out", "Yes, drop out"] { optional.click(label) }
    expect optional.texts(css("h3, .guests b"))
      == ["Coming (2)", "Ann", "Cy", "Not coming (1)", "Bo"]
  })
}

// ## Joining

const clash = "You can't join, since you have another meeting at that time."

test "joining is warned of, refused while they're booked elsewhere, and never automatic" {
  play(() => {
    (ann, bo, cy) = (member("ann"), member("bo"), member("cy"))
    talk = ann.book("Talk", monday, optional: [copy bo])
    panel = cy.agreed_poll("Panel", [monday + 30m], [copy bo])
    bo.drop_out(talk)
    as_warned = bo.plan_to_join(talk)
    expect warnings_in(as_warned) == ["Panel: last_workable_time"]

    cy.close(panel, monday + 30m)
    expect bo.client.send(Server.attending.join(Seen.of(as_warned))) fails e and e.message == clash
    expect bo.join(talk) fails e and e.message == clash
    cy.cancel(panel)
    expect ann.coming(talk) == "ann"

    since = once_mail_has_gone()
    joining = Server.attending.join(Seen.of(bo.plan_to_join(talk)))
    bo.client.send(joining)
    expect bo.client.send(joining) fails e
      and e.message == "You're already booked for this meeting."
    expect ann.coming(talk) == "ann, bo" and mail_to("ann", since) == ["bo has joined “Talk”."]
    ann.cancel(talk)
    ann.reopen(talk)
    expect ann.replies(talk, monday) == "agreed: yes, yes"
  })
}

test "joining is warned of just what booking that person costs, and refused once if that changes" {
  play(() => {
    (ann, bo, cy, di) = (member("Ann"), member("Bo"), member("Cy"), member("Di"))
    talk = ann.start_poll("Talk", [monday], optional: [copy bo, copy cy])
    ann.close(talk, monday)
    _ = di.agreed_poll("Hiring", [monday], [copy cy])
    unwarned = bo.plan_to_join(talk)
    expect unwarned.warnings.is_empty() and unwarned.attendees == [bo.id]

    panel = di.agreed_poll("Panel", [monday + 59m], [copy bo])
    expect bo.client.send(Server.attending.join(Seen.of(unwarned))) fails e
      and e.code == "changed_elsewhere"
    bo.join(talk)
    expect di.replies(panel, monday + 59m) == "ruled_out: yes, (yes)"
  })
}

test "a guest whose yes was suspended isn't booked when it's restored, and can join back to back" {
  play(() => {
    (ann, bo, cy) = (member("Ann"), member("Bo"), member("Cy"))
    dentist = cy.book("Dentist", monday, required: [copy bo])
    _ = cy.book("Lunch", monday + 1h, required: [copy bo])
    talk = ann.book("Talk", monday, optional: [copy bo])
    cy.cancel(dentist)
    expect ann.coming(talk) == "Ann"
    bo.join(talk)
    expect ann.coming(talk) == "Ann, Bo"
  })
}

test "declining mails nobody, and doesn't undo joining" {
  play(() => {
    (ann, bo) = (member("ann"), member("bo"))
    id = ann.start_poll("Talk", [monday], optional: [copy bo])
    ann.close(id, monday)
    since = once_mail_has_gone()
    expect bo.page(id).booking?.awaits_me == true
    bo.decline(id)
    expect bo.page(id).booking?.awaits_me == false and mail_to("ann", since).is_empty()

    bo.join(id)
    expect bo.decline(id) fails e and e.message == "You're already booked for this meeting."
    expect ann.coming(id) == "ann, bo"
  })
}

test "a guest is listed as not having answered until they do, or the meeting begins"
    with test_tabs {
  play(() => {
    (ann, bo, cy, di, ten) = (member("Ann"), member("Bo"), member("Cy"), member("Di"), march(1, 10))
    id = ann.start_poll("Talk", [ten], optional: [copy bo, copy cy])
    bo.answer(id, ten, :yes)
    cy.answer(id, ten, :no)
    ann.close(id, ten)
    ann.invite(id, di)
    tab = bo.open_poll(id)
    expect tab.texts(css("h3, .guests b"))
      == ["Coming (2)", "Ann", "Bo", "Not coming (1)", "Cy", "Not answered yet (1)", "Di"]

    if each(false, true) { di.decline(id) } else { wait(1h) }
    tab.reload()
    expect tab.texts(css("h3, .guests b"))
      == ["Coming (2)", "Ann", "Bo", "Not coming (2)", "Cy", "Di"]
  })
}

test "a guest whose yes was suspended has answered, and one who only answered other times hasn't" {
  play(() => {
    (ann, bo, cy) = (member("Ann"), member("Bo"), member("Cy"))
    _ = member("Di").book("Dentist", monday, required: [copy bo])
    id = ann.start_poll("Talk", [monday, monday + 24h], optional: [copy bo, copy cy])
    bo.answer(id, monday, :yes)
    cy.answer(id, monday + 24h, :no)
    ann.close(id, monday)
    expect ann.coming(id) == "Ann" and ann.page(id).booking?.awaited == [cy.id]
  })
}

test "a late mail only tells the organizer of where a guest has ended up" {
  play(() => {
    (ann, bo) = (member("ann"), member("bo"))
    id = ann.book("Talk", monday, optional: [copy bo])
    let_mail_go()
    since = in_an_outage(() => {
      bo.drop_out(id)
      bo.join(id)
    })

    expect mail_to("ann", since) == ["bo has joined “Talk”."]
  })
}

test "joining counts toward the guest's daily limit, and dropping out is never refused for it" {
  play(() => {
    (ann, bo) = (member("ann"), member("bo"))
    id = ann.book("Talk", monday, optional: [copy bo])
    for _ in 0..100 {
      bo.drop_out(id)
      bo.join(id)
    }

    bo.drop_out(id)
    expect bo.join(id) fails e and e.message.contains("tomorrow")
    expect ann.coming(id) == "ann"
    wait(15h)
    bo.join(id)
  })
}

test "the page warns before joining, and says why if another meeting gets in first" with test_tabs {
  play(() => {
    (ann, bo, cy) = (member("Ann"), member("Bo"), member("Cy"))
    talk = ann.start_poll("Talk", [monday], optional: [copy bo])
    ann.close(talk, monday)
    panel = cy.agreed_poll("Panel", [monday + 30m], [copy bo])
    tab = bo.open_poll(talk)
    tab.click("Decline")
    expect tab.texts(css(".attendance button")) == ["Join"]
    tab.click("Join")
    expect tab.texts(css(".cost")) == ["This would take the last workable time from Panel."]

    tab.set_network(:late_request(2s))
    tab.click("Join it anyway")
    cy.close(panel, monday + 30m)
    wait(10s)
    tab.set_network(:ok)
    expect tab.has_text(css("dialog"), "You can't join while you're booked for “Panel”.")
    expect tab.is_disabled("Join it")
    tab.click("Not yet")
    expect tab.count(css(".attendance button")) == 0

    cy.cancel(panel)
    wait(3s)
    for label in ["Join", "Join it"] { tab.click(label) }
    expect tab.has_text(css(".attendance"), "You're booked.") and ann.coming(talk) == "Ann, Bo"
  })
}

// ## Races

test "of the last two who drop out at once, one stays" {
  play(() => {
    guests = [member("Ann"), member("Bo")]
    id = guests[0].book("Talk", monday, optional: [copy guests[1]])
    guests[0].set_required(id, guests[0], false)
    leaving = Server.attending.drop_out(Seen.of(guests[0].page(id).stage))
    simulate(only: [], () => {
      replies = tasks.map_index(2, i => guests[i].client.post_call(leaving))
      expect replies.count(it => it.contains("That would leave nobody in the meeting.")) == 1
      expect guests[0].coming(id) == if replies[0].status() == 200 { "Bo" } else { "Ann" }
    })
  })
}

test "someone who joins two meetings at once gets into one" {
  play(() => {
    (bo, organizers) = (member("Bo"), [member("Ann"), member("Cy")])
    ids = organizers.map(it => it.book("Talk", monday, optional: [copy bo]))
    bo.drop_out(ids[0])
    joinings = ids.map(id => Server.attending.join(Seen.of(bo.plan_to_join(id))))
    simulate(only: [], () => {
      replies = tasks.map_index(2, i => bo.client.post_call(joinings[i]))
      expect replies.count(it => it.contains(clash)) == 1
      expect ids.count(id => bo.coming(id).contains("Bo")) == 1
    })
  })
}
