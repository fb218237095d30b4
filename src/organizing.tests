import test_tabs { css }
import server/scenarios { wait }
import ./helpers { invite_by_name, let_mail_go, mail_to, march, member, once_mail_has_gone }
import ./main { play }
import ./office { busy_week }

with scenarios

test "a time or a guest that's removed and put back has no answers" {
  play(() => {
    (ann, bo, noon, three) = (member("Ann"), member("Bo"), march(2, 12), march(2, 15))
    id = ann.agreed_poll("Budget", [noon, three], [copy bo])
    ann.remove_time(id, noon)
    ann.add_time(id, noon)
    expect [noon, three].map(it => ann.replies(id, it)) == ["waiting: yes, -", "agreed: yes, yes"]

    ann.remove(id, bo)
    expect bo.page(id) fails e and e.kind is :not_found
    expect bo.answer(id, noon, :yes) fails e and e.kind is :not_found
    expect ann.set_required(id, bo, true) fails e
      and e.message == "That person is no longer invited."
    ann.invite(id, bo, is_required: true)
    expect ann.replies(id, three) == "waiting: yes, -"
  })
}

test "someone who refused can be made optional, and then isn't booked" {
  play(() => {
    (ann, bo, noon) = (member("Ann"), member("Bo"), march(2, 12))
    id = ann.start_poll("Budget", [noon], required: [copy bo])
    bo.answer(id, noon, :no)
    ann.set_required(id, bo, false)

    ann.close(id, noon)
    expect bo.page(id).booking?.attendees == some([ann.id])
  })
}

test "a poll keeps its organizer, and at least one time" {
  play(() => {
    (ann, noon) = (member("Ann"), march(2, 12))
    id = ann.start_poll("Budget", [noon], required: [member("Bo")])
    expect ann.remove(id, ann) fails e and e.message == "The organizer can't be removed."
    expect ann.remove_time(id, noon) fails e and e.message.contains("at least one time")
  })
}

test "only the organizer changes a poll, and not its times or guests once it's canceled or begun" {
  play(() => {
    (ann, bo, cy, noon) = (member("Ann"), member("Bo"), member("Cy"), march(2, 12))
    id = ann.agreed_poll("Budget", [noon, march(3, 12)], [copy bo])
    changes = [
      Server.organizing.add_time(id, march(4, 12)),
      Server.organizing.remove_time(id, noon),
      Server.organizing.invite(id, Invitee { user_id: cy.id, is_required: true }),
      Server.organizing.set_required(id, Invitee { user_id: bo.id, is_required: false }),
      Server.organizing.remove_guest(id, bo.id),
    ]

    for call in changes {
      expect bo.client.send(call) fails e and e.kind is :forbidden
      expect cy.client.send(call) fails e and e.kind is :not_found
    }

    ann.close(id, noon)
    for call in changes { expect bo.client.send(call) fails e and e.kind is :forbidden }

    for call in changes[..2] {
      expect ann.client.send(call) fails e and e.message.contains("has closed")
    }

    wait(27h)
    for call in changes[2..] {
      expect ann.client.send(call) fails e and e.message == "This meeting has already begun."
    }

    ann.cancel(id)
    for call in changes {
      expect ann.client.send(call) fails e and e.message == "This poll has been canceled."
    }

    moved = Edit.of(Details { subject: "Budget" }, Details { subject: "Budget", place: "Room 4" })
    moving = Server.organizing.update_details(id, moved)
    expect bo.client.send(moving) fails e and e.kind is :forbidden
    _ = ann.client.send(moving)
    expect bo.page(id).details.place == "Room 4"
  })
}

test "the organizer edits a poll, and is asked before answers are thrown away" with test_tabs {
  play(() => {
    week = busy_week()
    tab = week.cy.open_poll(week.hiring)
    tab.click("Edit")
    tab.type("Place or link", "Room 2")
    tab.click("Save details")
    for name in ["ann", "di"] { invite_by_name(tab, name) }
    for label in ["Optional: Ann", "Remove Di", "Remove"] { tab.click(label) }
    for label in ["Propose Fri, Mar 5 at 4:00 PM", "Propose Fri, Mar 5 at 5:00 PM"] {
      tab.click(label)
    }

    tab.click("Remove Fri, Mar 5 at 5:00 PM")
    for label in ["Remove Tue, Mar 2 at 2:30 PM", "Cancel"] { tab.click(label) }
    for label in ["Remove Thu, Mar 4 at 11:00 AM", "Remove"] { tab.click(label) }

    saved = week.ann.page(week.hiring)
    expect saved.details == Details { subject: "Hiring panel", place: "Room 2" }
    expect saved.guests.map(it => "{it.name} {it.is_required}")
      == ["Cy true", "Bo true", "Ann false"]
    expect saved.times.map(it => it.plan.start) == [march(2, 14, 30), march(5, 16)]
    expect not week.bo.client.open_tab("/polls/{week.hiring}/edit").is_visible("Save details")
  })
}

test "the organizer's own row in the editor is first, and can be made optional but not removed"
    with test_tabs {
  play(() => {
    ann = member("Ann")
    id = ann.start_poll("Budget", [march(2, 12)], required: [member("Bo")])
    tab = ann.client.open_tab("/polls/{id}/edit")
    expect tab.texts(css(".guests .name")) == ["Ann (you)", "Bo"]
    expect tab.count(css(".guests .icon:disabled[aria-label='Remove Ann']")) == 1
    for (label, is_required) in [("Optional: Ann", false), ("Required: Ann", true)] {
      tab.click(label)
      expect ann.page(id).guests.map(it => it.is_required) == [is_required, true]
      expect tab.attribute(label, "aria-pressed") == "true"
    }
  })
}

test "a time that's typed while the last one is being saved can be added too" with test_tabs {
  play(() => {
    ann = member("Ann")
    id = ann.start_poll("Budget", [march(2, 12)], required: [member("Bo")])
    tab = ann.client.open_tab("/polls/{id}/edit")
    tab.type("Or type a time", "2027-03-03T12:00")
    tab.set_network(each(:ok, :late_request(3s), :lost_request(1), :lost_reply(1)))
    if each(false, true) { tab.click("Add time") } else { tab.press_in("Or type a time", "enter") }
    tab.type("Or type a time", "2027-03-04T12:00")
    wait(45s)
    tab.click("Add time")
    wait(45s)
    expect ann.page(id).times.map(it => it.plan.start) == [2, 3, 4].map(day => march(day, 12))
  })
}

// ## Once it's booked

test "the organizer changes who comes to a meeting, and a disabled guest holds up none of it" {
  play(() => {
    (ann, bo, di, ed) = (member("ann"), member("bo"), member("di"), member("ed"))
    monday = march(8, 10)
    id = ann.book("Budget", monday, required: [copy bo], optional: [copy di])
    di.set_disabled(true)
    expect bo.drop_out(id) fails e and e.message.contains("ask the organizer")
    ann.set_required(id, bo, false)
    bo.drop_out(id)
    expect ann.set_required(id, bo, true) fails e
      and e.message == "Only someone who is booked for the meeting can be made required."

    expect ann.invite(id, ed, is_required: true) fails e
      and e.message.contains("has to be optional")
    ann.invite(id, ed)
    expect ann.coming(id) == "ann, di"
    ed.join(id)
    ann.set_required(id, ed, true)
    expect ann.coming(id) == "ann, di, ed"

    other_id = bo.agreed_poll("Hiring", [monday], [copy ed])
    since = once_mail_has_gone()
    ann.remove(id, ed)
    expect bo.replies(other_id, monday) == "agreed: yes, yes"
    expect mail_to("ed", since)
      == ["You're no longer expected at your meeting on 2027-03-08 at 10:00 UTC."]

    ann.remove(id, di)
    ann.set_required(id, ann, false)
    expect ann.drop_out(id) fails e and e.message == "That would leave nobody in the meeting."
    expect ann.coming(id) == "ann"
  })
}

test "an invitation that's wrong in several ways gets the first refusal, and changes nothing" {
  play(() => {
    (ann, bo, cy, dan) = (member("Ann"), member("Bo"), member("Cy"), member("Dan"))
    id = ann.book("Talk", march(8, 10), required: [copy bo])
    dan.set_disabled(true)
    since = once_mail_has_gone()
    expect ann.invite(id, bo, is_required: true) fails e
      and e.message == "That person is already invited."
    for guest in [cy, copy dan] {
      expect ann.invite(id, guest, is_required: true) fails e
        and e.message == "The meeting is already booked, so a new guest has to be optional."
    }

    expect ann.invite(id, dan) fails e
      and e.message == "Someone you've chosen doesn't have an account here any more."
    let_mail_go()
    expect ann.page(id).guests.map(it => it.name) == ["Ann", "Bo"]
    expect since.outgoing_calls("MAIL").is_empty()

    ann.cancel(id)
    expect ann.invite(id, bo) fails e and e.message == "This poll has been canceled."
  })
}

test "the last one in a meeting can't be removed" {
  play(() => {
    (ann, bo) = (member("Ann"), member("Bo"))
    id = ann.book("Budget", march(8, 10), required: [copy bo])
    ann.set_required(id, ann, false)
    ann.drop_out(id)
    expect ann.remove(id, bo) fails e and e.message == "That would leave nobody in the meeting."
    expect bo.coming(id) == "Bo"
  })
}

test "the organizer edits a meeting's guests until it begins" with test_tabs {
  play(() => {
    week = busy_week()
    tab = week.bo.client.open_tab("/polls/{week.review}/edit")
    invite_by_name(tab, "cy")
    tab.click("Required: Cy")
    expect tab.has_text(css("body"), "Only someone who is booked for the meeting can be made")
    tab.click("Remove Di")
    expect tab.has_text(css("dialog"), "They'll no longer be booked")
    tab.click("Remove")
    expect week.cy.page(week.review).guests.map(it => "{it.name} {it.is_required}")
      == ["Bo true", "Cy false"]

    tab.close()
    wait(49h)
    expect not week.bo.client.open_tab("/polls/{week.review}/edit").is_visible("Invite someone")
  })
}
