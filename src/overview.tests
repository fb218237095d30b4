import test_tabs { BrowserTab, css }
import server/scenarios { becomes_true, wait }
import ./archive
import ./helpers { march, member }
import ./main { play }
import ./office { busy_week }

with scenarios, test_tabs

fn outline(tab: BrowserTab) -> List<Text> { tab.texts(css("section h2, section a, .badge")) }

test "the first screen groups each person's polls by what they need" {
  play(() => {
    week = busy_week()
    ann = week.ann.client.open_tab("/")
    expect outline(ann) == [
      "Waiting for your answer", "Offsite planning", "2 times to answer",
      "Waiting for your decision", "Q2 budget", "Competes with another poll", "Ready to book",
    ]
    expect ann.texts(css("section small")) == [
      "From Di · 1 of 3 answered · Best: Fri, Mar 5 at 1:00 PM",
      "Yours · 2 of 4 answered · Best: Tue, Mar 2 at 2:00 PM",
    ]
    expect ann.is_visible("Nothing is booked yet.")

    di = week.di.client.open_tab("/")
    expect outline(di)[4..] == ["Waiting for others", "Offsite planning", "2 workable times"]
  })
}

test "the first screen follows a booking, and lists meetings soonest first until they're over" {
  play(() => {
    week = busy_week()
    (bo, cy) = (week.bo.client.open_tab("/"), week.cy.client.open_tab("/"))
    week.ann.close(week.budget, march(2, 14))
    expect becomes_true(
      3s,
      () => outline(cy) == ["Waiting for your decision", "Hiring panel", "No workable time"],
    )
    expect bo.texts(css("aside a, aside small"))
      == ["Q2 budget", "2:00 PM – 3:00 PM", "Room 4", "Design review", "10:00 AM – 11:00 AM"]

    for tab in [bo, cy] { tab.close() }
    wait(30h)
    expect week.bo.client.open_tab("/").texts(css("aside a")) == ["Design review"]
  })
}

test "a newcomer is told that they have no polls" {
  play(() => {
    expect member("Ann").client.open_tab("/").is_visible("No open polls")
  })
}

test "a meeting is on the first screen of a guest who never answered, until they do or it begins" {
  play(() => {
    (ann, bo, cy, di) = (member("Ann"), member("Bo"), member("Cy"), member("Di"))
    (ten, noon) = (march(1, 10), march(1, 12))
    id = ann.start_poll("Talk", [ten, noon], optional: [copy bo, copy cy])
    bo.answer(id, noon, :yes)
    cy.answer(id, ten, :no)
    ann.close(id, ten)
    ann.invite(id, di)
    expect outline(cy.client.open_tab("/")) == []
    for guest in [copy bo, copy di] {
      tab = guest.client.open_tab("/")
      expect outline(tab) == ["Meetings to join or decline", "Talk"]
      expect tab.texts(css("section small")) == ["10:00 AM – 11:00 AM"]
      expect tab.is_visible("Nothing is booked yet.")
      expect guest.client.send(Server.archive.list()).is_empty()
      tab.close()
    }

    ending = each("join", "decline", "begin")
    match ending {
      "join" => di.join(id)
      "decline" => di.decline(id)
      else => wait(1h)
    }

    tab = di.client.open_tab("/")
    expect outline(tab) == [] and tab.is_visible("Talk") == (ending == "join")
    expect di.client.send(Server.archive.list()).is_empty() == (ending == "join")
  })
}

test "the first screen has both a meeting and its search, even for a guest who isn't booked" {
  play(() => {
    (ann, bo, cy) = (member("Ann"), member("Bo"), member("Cy"))
    (ten, tuesday) = (march(1, 10), march(2, 10))
    id = ann.book("Talk", ten, required: [copy bo], optional: [copy cy])
    cy.drop_out(id)
    ann.search(id)
    tabs = [copy ann, copy bo, copy cy].map(it => it.client.open_tab("/"))
    expect outline(tabs[0]) == ["Waiting for your decision", "Talk", "No new time yet"]

    ann.add_time(id, tuesday)
    bo.answer(id, tuesday, :yes)
    wait(3s)
    expect tabs.map(outline) == [
      ["Waiting for your decision", "Talk", "Ready to move"],
      ["Waiting for others", "Talk", "Ready to move"],
      ["Waiting for your answer", "Talk", "1 time to answer"],
    ]
    expect tabs[1].texts(css("section small")) == [
      "From Ann · 2 of 3 answered · Best: Tue, Mar 2 at 10:00 AM",
      "Looking for a new time. The meeting still stands on Mon, Mar 1 at 10:00 AM.",
    ]
    expect tabs.map(it => it.count(css("aside a"))) == [1, 1, 0]
    expect cy.client.send(Server.archive.list()).is_empty()

    for tab in tabs { tab.close() }
    wait(1h)
    begun = bo.client.send(Server.overview.current())
    expect begun.polls.is_empty() and begun.meetings.size == 1
    expect cy.client.send(Server.archive.list()).size == 1
  })
}

// A save that had every open first screen worked out at once would swamp a large office's server.
test "however often others save, the first screen is only refreshed every two seconds" {
  play(() => {
    (ann, bo) = (member("Ann"), member("Bo"))
    tab = bo.client.open_tab("/")
    var counts = Set<Int>()
    for _ in 0..12 {
      _ = ann.start_poll("Talk", [march(2, 10)], required: [copy bo])
      wait(250ms)
      counts.add(tab.count(css("section a")))
    }

    expect counts.size <= 3
    expect becomes_true(3s, () => tab.count(css("section a")) == 12)
  })
}

test "the first screen follows the clock, says when it's behind, and catches up" {
  play(() => {
    (ann, bo) = (member("Ann"), member("Bo"))
    _ = ann.book("Talk", march(1, 9, 5), required: [copy bo])
    wait(64m)
    tab = bo.client.open_tab("/calendar")
    tab.click("Polls")
    expect tab.is_visible("Talk")
    wait(1m)
    expect becomes_true(3s, () => not tab.is_visible("Talk"))

    tab.set_network(:offline)
    _ = ann.start_poll("Budget", [march(2, 10)], required: [bo])
    expect becomes_true(15s, () => tab.screen().contains("up to date"))
    tab.set_network(:ok)
    expect becomes_true(5s, () => tab.is_visible("Budget"))
    expect not tab.screen().contains("up to date")
  })
}
