// A poll's screen, for the week in office.tests.
import test_tabs { BrowserTab, css }
import server/scenarios { wait }
import ./helpers { march, member }
import ./main { play }
import ./office { busy_week }

with scenarios, test_tabs

fn pressed(tab: BrowserTab) -> List<Text> { tab.texts(css(".answers [aria-pressed=true]")) }

test "a guest sees where each time stands, and what it clashes with in their other polls" {
  play(() => {
    week = busy_week()
    bo = week.bo.open_poll(week.budget)
    expect bo.texts(css(".facts li")) == ["Organized by Ann", "1 hour", "Room 4"]
    expect bo.texts(css(".time .date-tile")) == ["Tue Mar 2", "Wed Mar 3", "Thu Mar 4", "Fri Mar 5"]
    expect bo.texts(css(".standing")) == [
      "4 of 4 can come, 1 only if necessary",
      "Ruled out: you got booked elsewhere",
      "3 of 4 can come, 1 only if necessary",
      "Waiting for you",
    ]
    expect pressed(bo) == ["Yes", "Yes", "If necessary"]
    expect bo.texts(css(".clash")) == [
      "You've offered this time to “Hiring panel”",
      "Your answer is suspended while you're booked for “Design review”",
    ]
  })
}

test "the table has everyone's answers, and a canceled meeting restores those it suspended" {
  play(() => {
    week = busy_week()
    cy = week.cy.open_poll(week.budget)
    expect cy.texts(css("thead th"))[1..]
      == ["Tue, Mar 2 2:00 PM", "Wed, Mar 3 10:00 AM", "Thu, Mar 4 3:00 PM", "Fri, Mar 5 9:00 AM"]
    expect cy.texts(css("tbody td, tbody th")).chunks(5).map(it => it.join(" | ")) == [
      "Ann Required | Yes | Yes | Yes | Yes",
      "Bo Required | Yes | Yes, suspended | If necessary | No answer",
      "Cy Optional | Yes | No | Yes | If necessary",
      "Di Optional | If necessary | Yes, suspended | No answer | No answer",
    ]

    week.bo.cancel(week.review)
    wait(3s)
    expect cy.texts(css("tbody td:nth-child(3)")) == ["Yes", "Yes", "No", "Yes"]
  })
}

test "an answer reaches the organizer's screen, whatever the network does" {
  play(() => {
    week = busy_week()
    (ann, bo) = (week.ann.open_poll(week.budget), week.bo.open_poll(week.budget))
    bo.set_network(each(:ok, :lost_request(1), :lost_reply(1)))
    bo.click("Yes: Fri, Mar 5 at 9:00 AM")
    bo.click("No: Fri, Mar 5 at 9:00 AM")
    wait(45s)
    expect pressed(bo)[3] == "No" and ann.texts(css(".standing"))[3] == "Ruled out: Bo said no"
  })
}

test "an answer that can't be saved goes back, and the guest is told" {
  play(() => {
    week = busy_week()
    ann = week.ann.open_poll(week.offsite)
    ann.set_network(:offline)
    ann.click("Yes: Fri, Mar 5 at 1:00 PM")
    expect pressed(ann) == ["Yes"]
    wait(1m)
    expect pressed(ann).is_empty() and ann.has_text(css("body"), "The server can't be reached")
  })
}

test "a guest in another time zone reads their own hours, and declines them all at once" {
  play(() => {
    week = busy_week()
    ann = week.ann.open_in_zone("/polls/{week.offsite}", "Pacific/Auckland")
    expect ann.texts(css(".time .date-tile, .time strong"))
      == ["Sat Mar 6", "2:00 AM – 3:00 AM", "Mon Mar 8", "11:00 PM – 12:00 AM"]
    ann.click("Say no to the remaining 2")
    expect pressed(ann) == ["No", "No"]
  })
}

test "a guest is shown the year of a time that isn't in this one" {
  play(() => {
    (ann, bo) = (member("Ann"), member("Bo"))
    id = ann.start_poll("Budget", [march(2, 12), march(2 + 366, 12)], required: [copy bo])
    expect bo.open_poll(id).texts(css(".time .date-tile")) == ["Tue Mar 2", "Thu Mar 2 2028"]
  })
}

test "every screen gives that year with the day, by the reader's own calendar" {
  play(() => {
    (ann, bo, new_years_eve) = (member("Ann"), member("Bo"), march(306, 20))
    id = ann.agreed_poll("Budget", [new_years_eve], [copy bo])
    ann.close(ann.agreed_poll("Review", [new_years_eve + 1h], [bo]), new_years_eve + 1h)
    tab = ann.open_in_zone(each("/", "/polls/{id}", "/polls/{id}/edit"), "Pacific/Auckland")
    if tab.count(css(".ranked button")) > 0 and each(false, true) {
      tab.click(css(".ranked button"))
    }

    screen = tab.screen()
    after_days = screen.split_text("Jan 1").list()[1..]
    expect not after_days.is_empty() and after_days.all(it => it.first_bytes(8).contains("2028"))
  })
}

test "someone who follows a link to a poll that they aren't in learns nothing" {
  play(() => {
    week = busy_week()
    ann = week.ann.open_poll(week.hiring)
    expect ann.is_visible("There's no such poll, or you aren't part of it.")
    expect not ann.received_text().contains("Hiring")
  })
}

// ## Ranking and booking

test "the workable times are ranked, and a warning names a poll only to its own guests" {
  play(() => {
    week = busy_week()
    (ann, bo) = (week.ann.open_poll(week.budget), week.bo.open_poll(week.budget))
    expect ann.texts(css(".ranked strong"))
      == ["Tue, Mar 2 at 2:00 PM", "Thu, Mar 4 at 3:00 PM", "Fri, Mar 5 at 9:00 AM"]
    segments = [1, 2, 3].map(rank => {
      bar = ".ranked:nth-child({rank}) .turnout"
      ["span", ".answer-yes", ".answer-if_necessary"].map(kind => ann.count(css("{bar} {kind}")))
    })

    expect segments == [[4, 3, 1], [4, 2, 1], [4, 1, 1]]

    expect bo.texts(css(".cost")) == ["This would take the last workable time from Hiring panel."]
    expect ann.texts(css(".ranked:first-child .cost"))
      == ["This would take the last workable time from a poll that you aren't part of."]
    for secret in ["Hiring", "Design review", week.hiring[..], week.review[..]] {
      expect not ann.received_text().contains(secret)
    }

    expect ann.count(css(".ranked button")) == 2 and bo.count(css(".ranked button")) == 0
  })
}

test "a later time moves to the top when more people can come to it" {
  play(() => {
    week = busy_week()
    for guest in [copy week.cy, copy week.di] { guest.answer(week.budget, march(2, 14), :no) }
    ann = week.ann.open_poll(week.budget)
    expect ann.texts(css(".ranked strong"))
      == ["Thu, Mar 4 at 3:00 PM", "Tue, Mar 2 at 2:00 PM", "Fri, Mar 5 at 9:00 AM"]
    ann.visit("/")
    expect ann.is_visible("Best: Thu, Mar 4 at 3:00 PM")
      and not ann.is_visible("Competes with another poll")
  })
}

test "the warning is milder if the other poll has times that still wait for answers" {
  play(() => {
    (ann, bo, noon) = (member("Ann"), member("Bo"), march(2, 12))
    bo.answer(ann.start_poll("Hiring", [noon, march(3, 12)], required: [copy bo]), noon, :yes)
    expect ann.open_poll(ann.agreed_poll("Budget", [noon], [bo])).texts(css(".cost"))
      == ["This would take the only time agreed so far from Hiring."]
  })
}

test "a long list of names is cut short" {
  play(() => {
    (ann, guests) = (member("Ann"), ["Bo", "Cy", "Di", "Ed", "Flo"].map(name => member(name)))
    id = ann.start_poll("Budget", [march(2, 12)], required: guests)
    expect guests[4].open_poll(id).texts(css(".standing"))
      == ["Waiting for you, Bo, Cy, and 2 others"]
  })
}

test "the organizer is offered a time that spares the other poll, and books it" {
  play(() => {
    week = busy_week()
    (ann, di) = (week.ann.open_poll(week.budget), week.di.open_poll(week.budget))
    ann.click("Book Tue, Mar 2 at 2:00 PM")
    expect ann.is_visible("Book it anyway")
    ann.click("Switch to Thu, Mar 4 at 3:00 PM")
    expect ann.has_text(css("dialog"), "books you, Bo, and Cy.")
    expect ann.is_visible("It goes ahead without Di.")
    ann.set_network(each(:ok, :lost_reply(1)))
    ann.click("Book it")
    wait(45s)

    expect ann.is_visible("Thursday, March 4, 2027") and ann.has_text(css("main"), "You're booked.")
    expect di.texts(css("h3, .guests b"))
      == ["Coming (3)", "Ann", "Bo", "Cy", "Not answered yet (1)", "Di"]
    expect di.has_text(css("main"), "This was booked without you")
  })
}

test "an organizer whose time is taken while they decide is told why" {
  play(() => {
    week = busy_week()
    ann = week.ann.open_poll(week.budget)
    ann.click("Book Tue, Mar 2 at 2:00 PM")
    ann.set_network(:late_request(2s))
    ann.click("Book it anyway")
    week.cy.close(week.hiring, march(2, 14, 30))
    wait(10s)
    expect ann.is_visible("This can't be booked any more. Ruled out: Bo got booked elsewhere.")
    expect ann.is_disabled("Book it") and week.ann.page(week.budget).booking is none
  })
}

// ## Afterward

test "a meeting downloads as a calendar file, and only its organizer is offered Cancel" {
  play(() => {
    week = busy_week()
    di = week.di.open_poll(week.review)
    di.click("Add to my calendar")
    expect di.downloads()[0]
      .text()
      .contains("DTSTART:20270303T100000Z\r\nDTEND:20270303T110000Z\r\nSUMMARY:Design review\r\n")
    expect not di.is_visible("Cancel meeting")
  })
}

test "a meeting that's over says so, and isn't offered for canceling" {
  play(() => {
    week = busy_week()
    wait(50h)
    bo = week.bo.open_poll(week.review)
    expect bo.is_visible("This meeting has taken place.") and not bo.is_visible("Cancel meeting")
  })
}

test "the organizer cancels a meeting, reopens its poll, and in the end deletes it" {
  play(() => {
    week = busy_week()
    bo = week.bo.open_poll(week.review)
    for label in ["Cancel meeting", "Keep it"] { bo.click(label) }
    expect week.di.page(week.review).booking is not none
    for label in ["Cancel meeting", "Yes, cancel it"] { bo.click(label) }
    expect bo.is_visible("This has been canceled")

    bo.click("Reopen poll")
    expect bo.texts(css(".tally")) == ["2 of 2 can come"]
    for label in ["Cancel poll", "Yes, cancel it", "Delete", "Yes, delete it"] { bo.click(label) }
    expect bo.address() == "/" and bo.is_visible("The poll has been deleted.")
  })
}

// ## People who have left

test "a disabled guest is marked wherever the guests are listed, until they're enabled again" {
  play(() => {
    week = busy_week()
    (table, meeting) = (week.cy.open_poll(week.budget), week.di.open_poll(week.review))
    editor = week.ann.client.open_tab("/polls/{week.budget}/edit")
    for is_disabled in [true, false] {
      week.bo.set_disabled(is_disabled)
      wait(3s)
      mark = if is_disabled { " Account disabled" } else { "" }
      expect table.texts(css("tbody tr > :first-child"))
        == ["Ann Required", "Bo Required{mark}", "Cy Optional", "Di Optional"]
      expect table.texts(css("tbody td:nth-child(2)")) == ["Yes", "Yes", "Yes", "If necessary"]
      expect editor.texts(css(".guests .name")) == ["Ann (you)", "Bo{mark}", "Cy", "Di"]
      expect meeting.texts(css("h3, .guests li > div"))
        == ["Coming (2)", "Bo Required{mark}", "Di Required"]
      expect meeting.texts(css(".facts li"))[0] == "Organized by Bo{mark}"
    }
  })
}

const remove_di = "Di's account is disabled. Remove them from the poll to book this time."

test "the organizer is told whom to remove, at just the times that would book them" {
  play(() => {
    week = busy_week()
    week.di.set_disabled(true)
    ann = week.ann.open_poll(week.budget)
    expect ann.texts(css(".ranked:first-child .refusal")) == [remove_di]
    expect ann.count(css(".refusal")) == 1 and not ann.is_visible("Book Tue, Mar 2 at 2:00 PM")
    expect ann.attribute(css(".ranked .primary"), "aria-label") == "Book Thu, Mar 4 at 3:00 PM"
    expect week.bo.open_poll(week.budget).count(css(".refusal")) == 0

    for label in ["Edit", "Remove Di", "Remove", "Back to the poll"] { ann.click(label) }
    for label in ["Book Tue, Mar 2 at 2:00 PM", "Book it anyway"] { ann.click(label) }
    expect ann.texts(css("h3, .guests b")) == ["Coming (3)", "Ann", "Bo", "Cy"]
  })
}

test "an organizer whose guest is disabled while they decide is told whom to remove" {
  play(() => {
    week = busy_week()
    ann = week.ann.open_poll(week.budget)
    ann.click("Book Tue, Mar 2 at 2:00 PM")
    if each(false, true) {
      ann.set_network(:late_request(2s))
      ann.click("Book it anyway")
    }

    week.di.set_disabled(true)
    wait(10s)
    expect ann.has_text(css("dialog"), remove_di) and ann.is_disabled("Book it anyway")
    expect week.ann.page(week.budget).booking is none
  })
}

test "the organizer isn't steered to a time that would book a disabled guest" {
  play(() => {
    week = busy_week()
    week.cy.answer(week.budget, march(2, 14), :no)
    has_left = each(false, true)
    week.cy.set_disabled(has_left)
    ann = week.ann.open_poll(week.budget)
    ann.click("Book Tue, Mar 2 at 2:00 PM")
    expect ann.is_visible("Switch to Thu, Mar 4 at 3:00 PM") == not has_left
  })
}

test "a disabled organizer's meeting offers Cancel to just those who are booked, until it's over" {
  play(() => {
    week = busy_week()
    week.ann.close(week.budget, march(4, 15))
    (cy, di) = (week.cy.open_poll(week.budget), week.di.open_poll(week.budget))
    expect cy.count(css(".offer")) == 0
    week.ann.set_disabled(true)
    wait(3s)
    expect cy.texts(css(".offer p")) == [
      "Ann organized this, and their account is disabled. So anyone who is booked can cancel the meeting.",
    ]
    expect cy.texts(css("main button, main a"))
      == ["Cancel meeting", "Add to my calendar", "Drop out"]
    expect di.texts(css("main button, main a, .offer")) == ["Add to my calendar", "Join", "Decline"]

    if each(false, true) {
      for label in ["Cancel meeting", "Yes, cancel it"] { cy.click(label) }
      expect cy.is_visible("This has been canceled")
        and cy.count(css("main button, main a, .offer")) == 0
    } else {
      for tab in [cy, di] { tab.close() }
      wait(80h)
      expect week.cy.open_poll(week.budget).texts(css("main button, .offer"))
        == ["Add to my calendar"]
    }
  })
}

test "a disabled organizer's open poll offers Cancel to any guest" {
  play(() => {
    week = busy_week()
    week.ann.set_disabled(true)
    cy = week.cy.open_poll(week.budget)
    expect cy.texts(css(".offer p"))
      == ["Ann organized this, and their account is disabled. So any guest can cancel the poll."]
    expect not cy.is_visible("Edit") and cy.count(css(".ranked button")) == 0
    cy.click("Cancel poll")
    expect cy.is_visible("Nobody can answer it unless its organizer comes back and reopens it.")
    cy.click("Yes, cancel it")
    expect cy.is_visible("This has been canceled")
  })
}

test "a guest's canceling is refused if the organizer is enabled before they confirm it" {
  play(() => {
    week = busy_week()
    week.bo.set_disabled(true)
    di = week.di.open_poll(week.review)
    di.click("Cancel meeting")
    week.bo.set_disabled(false)
    has_page_heard = each(false, true)
    if has_page_heard {
      wait(3s)
      expect di.has_text(css("body"), "This page changed before you could answer")
      expect not di.is_visible("Yes, cancel it")
    } else {
      di.click("Yes, cancel it")
      expect di.has_text(css("body"), "Only the poll's organizer can do that.")
    }

    wait(3s)
    expect di.has_text(css("main"), "You're booked.") and not di.is_visible("Cancel meeting")
  })
}

// ## Moving

test "the organizer searches, is warned, and moves the meeting, which is said to stand meanwhile" {
  play(() => {
    week = busy_week()
    week.ann.close(week.budget, march(4, 15))
    (ann, cy) = (week.ann.open_poll(week.budget), week.cy.open_poll(week.budget))
    expect not cy.is_visible("Find a new time") and cy.count(css(".search, .time")) == 0
    for label in ["Find a new time", "Start looking"] { ann.click(label) }
    wait(3s)
    expect cy.has_text(css(".search"), "This meeting still stands.")
    expect cy.is_visible("Thursday, March 4, 2027") and cy.has_text(css("main"), "You're booked.")
    expect cy.texts(css(".time .date-tile")) == ["Tue Mar 2", "Wed Mar 3", "Fri Mar 5"]
    expect cy.count(css(".ranked button")) == 0 and not cy.is_visible("Keep the booked time")

    cy.click("No: Tue, Mar 2 at 2:00 PM")
    wait(3s)
    ann.click("Move to Tue, Mar 2 at 2:00 PM")
    expect ann.has_text(
      css("dialog"),
      "This frees Thu, Mar 4 at 3:00 PM, and books you, Bo, and Di.",
    )
    expect ann.is_visible("It goes ahead without Cy.")
    expect ann.texts(css("dialog .cost"))
      == ["This would take the last workable time from a poll that you aren't part of."]
    ann.set_network(each(:ok, :lost_reply(1)))
    ann.click("Move it anyway")
    wait(45s)

    expect cy.is_visible("Tuesday, March 2, 2027") and cy.count(css(".search, .time")) == 0
    expect ann.texts(css("h3, .guests b"))
      == ["Coming (3)", "Ann", "Bo", "Di", "Not coming (1)", "Cy"]
  })
}

test "the organizer proposes a time over the booked one, and in the end keeps that" {
  play(() => {
    week = busy_week()
    bo = week.bo.open_poll(week.review)
    for label in ["Find a new time", "Start looking"] { bo.click(label) }
    expect bo.is_visible("No other time has been proposed yet")
    bo.click("Propose times")
    expect bo.texts(css(".block.hold-booked b")) == ["Design review"]
    for label in ["Propose Wed, Mar 3 at 10:30 AM", "Back to the poll"] { bo.click(label) }
    expect bo.texts(css(".standing")) == ["Waiting for Di"] and bo.count(css(".clash")) == 0

    bo.click("Keep the booked time")
    expect bo.count(css(".search, .time")) == 0 and bo.is_visible("Find a new time")
  })
}

test "a meeting that begins during a search refuses what was on its way, and only offers canceling" {
  play(() => {
    (ann, bo) = (member("Ann"), member("Bo"))
    id = ann.book("Budget", march(1, 10), optional: [copy bo])
    ann.search(id, [march(2, 10)])
    wait(march(1, 10) - Clock.now() - 1m)
    (organizer, guest) = (ann.open_poll(id), bo.open_poll(id))
    organizer.click("Move to Tue, Mar 2 at 10:00 AM")
    guest.click("Drop out")
    wait(march(1, 10) - Clock.now() - 1s)
    for (tab, label) in [(organizer, "Move it"), (guest, "Yes, drop out")] {
      tab.set_network(:late_request(2s))
      tab.click(label)
    }

    wait(5s)
    expect guest.has_text(css("body"), "This meeting has already begun.")
    wait(45s)
    expect bo.coming(id) == "Ann, Bo" and bo.page(id).stage.booked_start == march(1, 10)
    expect organizer.texts(css("main button, .search")) == ["Cancel meeting", "Add to my calendar"]
    expect guest.texts(css("main button, .search")) == ["Add to my calendar"]
  })
}
