import test_tabs { css }
import server/scenarios { wait }
import ./account { signed_in }
import ./helpers { Member, mail_to, march, member, once_mail_has_gone, proposal_for }
import ./main { play }
import ./polls { Proposal }

with scenarios

const monday = march(8, 10)

test "an optional guest who drops out has said no and is free, and the organizer is mailed once" {
  play(() => {
    (ann, bo, cy) = (member("ann"), member("bo"), member("cy"))
    talk = ann.book("Talk", monday, optional: [copy bo])
    panel = cy.agreed_poll("Panel", [monday + 30m], [copy bo])
    expect cy.replies(panel, monday + 30m) == "ruled_out: yes, (yes)"

    since = once_mail_has_gone()
    bo.drop_out(talk)
    expect ann.coming(talk) == "ann" and cy.replies(panel, monday + 30m) == "agreed: yes, yes"
    expect bo.drop_out(talk) fails e and e.message == "You aren't booked for this meeting."
    expect mail_to("ann", since) == ["bo has dropped out of “Talk”."]
    expect since.outgoing_calls("MAIL").size == 1

    ann.cancel(talk)
    ann.client.send(Server.canceling.reopen(talk))
    expect ann.replies(talk, monday) == "agreed: yes, no"
  })
}

test "someone who is required can't drop out, and is told what to do instead" {
  play(() => {
    (ann, bo) = (member("Ann"), member("Bo"))
    id = ann.book("Talk", monday, required: [copy bo])
    ask = "You're required, so ask the organizer if you need to drop out."
    expect bo.drop_out(id) fails e and e.message == ask
    expect ann.drop_out(id) fails e and e.message.contains("make yourself optional")
    expect ann.coming(id) == "Ann, Bo"
  })
}

test "the last one in a meeting can't drop out, and nor can anyone once it has begun" {
  play(() => {
    (ann, bo, cy, ten) = (member("Ann"), member("Bo"), member("Cy"), march(1, 10))
    lunch = proposal_for("Lunch", [ten], optional: [copy bo, copy cy])
    id = ann.client.send(Server.polls.create(Proposal { ..lunch, is_organizer_required: false }))
    for guest in [copy bo, copy cy] { guest.answer(id, ten, :yes) }
    expect bo.drop_out(id) fails e and e.message == "This poll has no booked meeting."
    ann.close(id, ten)
    if each(false, true) {
      wait(1h)
      expect bo.drop_out(id) fails e and e.message == "This meeting has already begun."
    } else {
      cy.set_disabled(true)  // That doesn't hold up anyone else.
      bo.drop_out(id)
      cy.set_disabled(false)
      cy_again = Member { id: cy.id, client: signed_in("Cy") }
      expect cy_again.drop_out(id) fails e
        and e.message == "That would leave nobody in the meeting."
    }
  })
}

test "the page lets an optional guest drop out, and tells a required one whom to ask"
    with test_tabs {
  play(() => {
    (ann, bo, cy) = (member("Ann"), member("Bo"), member("Cy"))
    id = ann.book("Talk", monday, required: [copy cy], optional: [copy bo])
    (optional, required) = (bo.open_poll(id), cy.open_poll(id))
    expect required.has_text(css(".attendance"), "ask the organizer")
    expect not required.is_visible("Drop out")

    for label in ["Drop out", "Stay in it"] { optional.click(label) }
    expect ann.coming(id) == "Ann, Cy, Bo"
    for label in ["Drop out", "Yes, drop out"] { optional.click(label) }
    expect optional.texts(css("h3, .guests b"))
      == ["Coming (2)", "Ann", "Cy", "Not coming (1)", "Bo"]
  })
}
