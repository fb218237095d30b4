import test_tabs { BrowserTab, css }
import server/scenarios
import server/scenarios { anonymous, wait }
import ./account { signed_in }
import ./helpers { Member, enter_before_matches, invite_by_name, march, member }
import ./main { play }
import ./overview
import ./poll_page

with scenarios

fn refusal(organizer: Member, starts: [Moment], guests: [Member]) -> Text {
  _ = organizer.start_poll("Budget", starts, required: guests) catch e { return e.message }
  "accepted"
}

test "each mistake in a new poll is explained" {
  play(() => {
    (ann, bo, noon) = (member("Ann"), member("Bo"), march(2, 12))
    expect refusal(ann, [noon], [copy bo]) == "accepted"
    expect refusal(ann, [], [copy bo]) == "Propose at least one time."
    expect refusal(ann, [noon], []) == "Invite at least one person."
    expect refusal(ann, [noon], [copy ann]) == "That person is already invited."
    expect refusal(ann, [noon], [Member { id: "nobody", client: anonymous() }])
      .contains("doesn't have an account")
    expect refusal(ann, [noon, noon], [copy bo]) == "That time is already in the poll."
    expect refusal(ann, [march(1, 9)], [copy bo]).contains("already passed")
    expect refusal(ann, [march(2_000, 9)], [copy bo]) == "Propose times in the next five years."
    expect refusal(ann, [noon + 1s], [copy bo]) == "A time has to start on a whole minute."

    hourly = List.filled_by(31, i => noon + i * 1h)
    expect refusal(ann, hourly[..30], [copy bo]) == "accepted"
    expect refusal(ann, hourly, [copy bo]) == "A poll can have up to 30 times."
  })
}

test "a poll is shown to its guests, and not to a stranger, an admin or a visitor" {
  play(() => {
    (ann, bo, mal) = (member("Ann"), member("Bo"), member("Mal"))
    id = ann.start_poll("Budget", [march(2, 12)], optional: [copy bo])
    expect bo.page(id).details.subject == "Budget"
    expect bo.page(id).guests.map(it => "{it.name} {it.is_required}") == ["Ann true", "Bo false"]

    for outsider in [copy mal.client, signed_in("admin")] {
      expect outsider.send(Server.poll_page.get(id)) fails e and e.kind is :not_found
    }

    expect anonymous().send(Server.poll_page.get(id)) fails e and e.kind is :signed_out
  })
}

test "an organizer can have 50 polls open, however many they've been invited to" {
  play(() => {
    (ann, bo, noon) = (member("Ann"), member("Bo"), march(2, 12))
    canceled = ann.start_poll("Budget", [noon], required: [copy bo])
    ann.cancel(canceled)
    for _ in 0..50 { expect refusal(ann, [noon], [copy bo]) == "accepted" }
    expect refusal(ann, [noon], [copy bo]) == "You have 50 open polls. Close or cancel one first."
    expect ann.reopen(canceled) fails e and e.message.contains("50 open")
    expect refusal(bo, [noon], [copy ann]) == "accepted"
  })
}

test "a poll has room for 50 people" {
  var crowded = Poll { organizer_id: "0", minutes: 60 }
  for i in 0..50 { crowded.invite("{i}", false) }
  expect crowded.invite("50", false) fails e and e.message == "A poll can have up to 50 people."
}

// ## Through the page

test "a poll is saved once, as it was filled in, in the organizer's time zone" with test_tabs {
  play(() => {
    (ann, bo, _, _) = (member("Ann"), member("Bo"), member("Cy"), member("Di"))
    tab = ann.open_in_zone("/", "America/New_York")
    tab.click("New poll")
    tab.type("Subject", "Budget")
    tab.type("Length", "90")
    for name in ["bo", "cy", "di"] { invite_by_name(tab, name) }
    for label in ["Optional: Cy", "Optional: Ann", "Remove Di"] { tab.click(label) }
    tab.click("Propose Tue, Mar 2 at 9:30 AM")
    tab.click("Propose Wed, Mar 3 at 2:00 PM")
    tab.click("Take back Wed, Mar 3 at 2:00 PM")

    // New York's clocks have gone forward by then.
    tab.type("Or type a time", "2027-03-15T09:10")
    tab.press_in("Or type a time", "enter")
    invite_by_name(tab, "nobody")
    expect tab.address() == "/new"
    tab.type("Invite someone", "")
    tab.set_network(each(:ok, :lost_reply(1)))
    tab.click("Send poll")
    wait(45s)

    [listed] = bo.client.send(Server.overview.current()).polls else panic("there should be one")
    saved = bo.page(listed.id)
    expect tab.address() == "/polls/{saved.id}"
      and saved.details.subject == "Budget"
      and saved.minutes == 90
    expect saved.guests.map(it => "{it.name} {it.is_required}")
      == ["Ann false", "Bo true", "Cy false"]
    expect saved.times.map(it => it.plan.start) == [march(2, 14, 30), march(15, 13, 10)]
  })
}

test "what's missing from a poll is explained, and what was chosen stays" with test_tabs {
  play(() => {
    (tab, _) = (member("Ann").client.open_tab("/new"), member("Bo"))
    tab.type("Subject", "Budget")
    tab.click("Send poll")
    expect tab.is_visible("Invite at least one person.")
    invite_by_name(tab, "bo")
    tab.type("Or type a time", "2027-02-15T09:00")
    tab.click("Add time")
    expect tab.is_visible("That time has already passed.")
    tab.click("Send poll")
    expect tab.is_visible("Propose at least one time.")
    expect tab.value("Subject") == "Budget" and tab.texts(css(".name")) == ["Ann (you)", "Bo"]
  })
}

test "a poll isn't sent without a time that has been typed but not added" with test_tabs {
  play(() => {
    (tab, _) = (member("Ann").client.open_tab("/new"), member("Bo"))
    tab.type("Subject", "Budget")
    invite_by_name(tab, "bo")
    tab.click("Propose Tue, Mar 2 at 9:30 AM")
    tab.type("Or type a time", "2027-03-10T14:00")
    tab.click("Send poll")
    expect tab.is_visible("Add the time that you've typed, or clear it.")
    for label in ["Add time", "Send poll"] { tab.click(label) }
    expect tab.texts(css(".time .date-tile")) == ["Tue Mar 2", "Wed Mar 10"]
  })
}

// ## A name that has been typed

const invite_or_clear =
  "Invite the person whose name you've typed under “Who”, or clear that field."

// Ann has filled in a poll with Cy and one time.
fn filled_in(ann: Member) -> BrowserTab {
  (tab, _, _) = (ann.client.open_tab("/new"), member("Cy"), member("Zed"))
  tab.type("Subject", "Budget")
  invite_by_name(tab, "Cy")
  tab.type("Or type a time", "2027-03-10T14:00")
  tab.click("Add time")
  tab
}

// The guests of each poll that has been saved.
fn sent_to(organizer: Member) -> List<Text> {
  organizer.client.send(Server.overview.current()).polls.map(listed => {
    organizer.page(listed.id).guests.map(it => it.name).join(", ")
  })
}

test "a poll isn't sent without a guest whose name has been typed" with test_tabs {
  play(() => {
    ann = member("Ann")
    tab = filled_in(ann)
    tab.type("Invite someone", "Zed")
    tab.click("Send poll")
    expect sent_to(ann).is_empty() and tab.is_visible(invite_or_clear)
    expect tab.value("Subject") == "Budget" and tab.value("Invite someone") == "Zed"
    expect tab.texts(css(".name, .chosen span")) == ["Ann (you)", "Cy", "Wed, Mar 10 at 2:00 PM"]

    tab.type("Invite someone", each("", " \u{a0}"))
    tab.click("Send poll")
    expect sent_to(ann) == ["Ann, Cy"]
  })
}

test "Enter before the matches come invites whoever has that whole name" with test_tabs {
  play(() => {
    ann = member("Ann")
    (tab, typed) = (filled_in(ann), each("Zed", "Ze"))
    enter_before_matches(tab, typed)
    expect tab.texts(css(".name")) == ["Ann (you)", "Cy"]

    wait(2s)
    tab.click("Send poll")
    expect sent_to(ann) == if typed == "Zed" { ["Ann, Cy, Zed"] } else { [] }
    expect tab.is_visible(invite_or_clear) == (typed == "Ze")
  })
}

test "a poll isn't sent with anything but spaces left in “Invite someone”" with test_tabs {
  play(() => {
    ann = member("Ann")
    tab = filled_in(ann)
    for typed in ["Zed", "z", "Nobody", "Cy", "Ann", "?", "z".repeat(101)] {
      tab.type("Invite someone", typed)
      tab.press_in("Subject", "enter")
      expect sent_to(ann).is_empty() and tab.is_visible(invite_or_clear)
    }
  })
}
