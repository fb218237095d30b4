import test_tabs { BrowserTab, css }
import server/scenarios { wait }
import ./archive
import ./helpers { march, member }
import ./main { play }
import ./office { busy_week }
import ./overview

with scenarios, test_tabs

// Each block's label, how many half hours down it starts, and its share of the column's width.
fn drawn(tab: BrowserTab, weekday: Str) -> List<Text> {
  day = ".day[aria-label^={weekday}]"
  slots = tab.bounding_boxes(css("{day} .slot"))
  var found = List<Text>()
  for i, box in tab.bounding_boxes(css("{day} .placed")) {
    label =
      tab.attribute(css("{day} .placed:nth-child({slots.size + i + 1}) .block"), "data-tip") else ""
    (top, height) = ((box.y - slots[0].y) / slots[0].height, box.height / slots[0].height)
    width = box.width / slots[0].width
    found.push("{label} at {top.to_fixed(0)} for {height.to_fixed(0)}, {width.to_fixed(1)} wide")
  }

  found
}

test "the calendar draws meetings and offers at their hours, with clashes side by side" {
  play(() => {
    bo = busy_week().bo.client.open_tab("/calendar")
    expect drawn(bo, "Tuesday") == [
      "Q2 budget, 2:00 PM – 3:00 PM: You said yes at 12 for 2, 0.5 wide",
      "Hiring panel, 2:30 PM – 3:30 PM: You said yes at 13 for 2, 0.5 wide",
    ]
    expect drawn(bo, "Wednesday") == [
      "Design review, 10:00 AM – 11:00 AM: Booked at 4 for 2, 0.5 wide",
      "Q2 budget, 10:00 AM – 11:00 AM: Suspended at 4 for 2, 0.5 wide",
    ]
    expect drawn(bo, "Thursday")
      == ["Q2 budget, 3:00 PM – 4:00 PM: If necessary at 14 for 2, 1.0 wide"]
    expect bo.count(css(".placed")) == 5
    bo.click("Next week")
    expect bo.is_visible("Week of March 8, 2027") and bo.count(css(".placed")) == 0
  })
}

test "a time that runs past the reader's midnight is drawn on both days" {
  play(() => {
    ann = member("Ann")
    _ = ann.start_poll("Call", [march(2, 14, 30)], required: [member("Bo")])
    tab = ann.open_in_zone("/calendar", "Asia/Tokyo")
    expect drawn(tab, "Tuesday")
      == ["Call, 11:30 PM – 12:30 AM: You said yes at 47 for 1, 1.0 wide"]
    expect drawn(tab, "Wednesday")
      == ["Call, 11:30 PM – 12:30 AM: You said yes at 0 for 1, 1.0 wide"]
  })
}

test "a meeting that's booked without someone isn't on their calendar, and nor are its old times" {
  play(() => {
    week = busy_week()
    week.ann.close(week.budget, march(4, 15))
    expect week.di.client.open_tab("/calendar").texts(css(".block b"))
      == ["Design review", "Offsite planning"]
  })
}

test "the calendar has both a meeting and the times offered to its search, until that ends" {
  play(() => {
    week = busy_week()
    week.ann.close(week.budget, march(4, 15))
    week.ann.search(week.budget, [march(4, 15, 30)])
    week.bo.answer(week.budget, march(4, 15, 30), :yes)
    bo = week.bo.client.open_tab("/calendar")
    expect drawn(bo, "Thursday") == [
      "Q2 budget, 3:00 PM – 4:00 PM: Booked at 14 for 2, 0.5 wide",
      "Q2 budget, 3:30 PM – 4:30 PM: You said yes at 15 for 2, 0.5 wide",
    ]
    expect bo.texts(css(".hold-suspended b")) == ["Q2 budget"]

    week.ann.keep_time(week.budget)
    expect week.bo.client.send(Server.agenda.mine())
        .filter(it => it.poll_id == week.budget)
        .map(it => it.hold)
      == [:booked]
  })
}

test "on Sunday, Monday's meeting is still on the calendar, though it has gone to the archive" {
  play(() => {
    (ann, bo) = (member("Ann"), member("Bo"))
    _ = ann.book("Talk", march(1, 10), required: [copy bo])
    wait(6 * 24h + 3h)
    tab = bo.client.open_tab("/calendar")
    expect tab.is_visible("Week of March 1, 2027") and tab.texts(css(".block b")) == ["Talk"]
    expect bo.client.send(Server.overview.current()).meetings.is_empty()
    expect bo.client.send(Server.archive.list()).map(it => "{it.subject}: {it.outcome.name}")
      == ["Talk: held"]
  })
}
