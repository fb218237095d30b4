import test_tabs { css }
import server/scenarios { kill, start, wait }
import ./helpers { Member, march, member }
import ./main { play }
import ./office { busy_week }

with scenarios, test_tabs

test "a poll moves to the archive when it's over, with what became of it" {
  play(() => {
    week = busy_week()
    on_monday = week.di.client.open_tab("/archive")
    expect on_monday.is_visible("Nothing has finished yet.")
    on_monday.close()

    week.ann.close(week.budget, march(4, 15))
    week.di.cancel(week.offsite)
    wait(4 * 24h)

    di = week.di.client.open_tab("/archive")
    expect di.texts(css("tbody td")).chunks(4).map(it => it.join(" | ")) == [
      "Offsite planning | Di | Canceled | Mar 8, 2027",
      "Q2 budget | Ann | Booked without you | Mar 4, 2027",
      "Design review | Bo | Held | Mar 3, 2027",
    ]

    // Cy can still add times to the hiring poll, so it has only lapsed for Bo.
    expect week.bo.client.send(Server.archive.list())
      .any(it => it.id == week.hiring and it.outcome == :lapsed)
    expect week.cy.client.send(Server.overview.current()).polls.map(it => it.id) == [week.hiring]
  })
}

// ## A canceled meeting

// What each of them has in their archive, and is told on the poll's page.
fn expect_canceled(people: [Member], id: Str, date: Str, time: Text?) {
  for person in people {
    tab = person.client.open_tab("/archive")
    expect tab.texts(css("tbody td")) == ["1:1", "Ann", "Canceled", date]
    tab.visit("/polls/{id}")
    expect tab.is_visible("This has been canceled")
    if time is some(shown) {
      expect tab.has_text(css("main"), "It was booked for {shown}.")
    } else {
      expect not tab.has_text(css("main"), "Mar ")
    }

    tab.close()
  }
}

test "a canceled meeting has the time that it was booked for, even after a restart" {
  play(() => {
    (ann, bo) = (member("Ann"), member("Bo"))
    id = ann.agreed_poll("1:1", [8, 10, 15].map(day => march(day, 10)), [copy bo])
    ann.close(id, march(8, 10))
    ann.cancel(id)
    if each(false, true) {
      kill()
      start([])
    }

    expect_canceled([ann, bo], id, "Mar 8, 2027", "Mon, Mar 8 at 10:00 AM")
  })
}

test "a canceled meeting has the time that it had moved to, and a canceled open poll has none" {
  play(() => {
    (ann, bo) = (member("Ann"), member("Bo"))
    id = ann.agreed_poll("1:1", [8, 10, 15].map(day => march(day, 10)), [copy bo])
    ann.close(id, march(8, 10))
    ann.search(id)
    ann.move(id, march(10, 10))
    ann.cancel(id)
    expect_canceled([copy ann, copy bo], id, "Mar 10, 2027", "Wed, Mar 10 at 10:00 AM")

    ann.reopen(id)
    ann.cancel(id)
    expect_canceled([ann, bo], id, "Mar 15, 2027", none)
  })
}

test "a canceled meeting is dated in its reader's time zone" {
  play(() => {
    (ann, bo) = (member("Ann"), member("Bo"))
    id = ann.book("Talk", march(8, 2), required: [copy bo])
    ann.cancel(id)
    tab = bo.open_in_zone("/archive", "America/New_York")
    expect tab.texts(css("tbody td")) == ["Talk", "Ann", "Canceled", "Mar 7, 2027"]
    tab.visit("/polls/{id}")
    expect tab.has_text(css("main"), "It was booked for Sun, Mar 7 at 9:00 PM.")
  })
}
