import test_tabs { css }
import server/scenarios { wait }
import ./helpers { march }
import ./main { play }
import ./office { busy_week }

with scenarios, test_tabs

test "a poll moves to the archive when it's over, with what became of it" {
  play(() => {
    week = busy_week()
    on_monday = week.di.client.open_tab("/archive")
    expect on_monday.is_visible("Nothing has finished yet.")
    on_monday.close()

    week.ann.close(week.budget, march(4, 15))
    week.di.cancel(week.offsite)
    wait(4 * 24h)

    di = week.di.client.open_tab("/archive")
    expect di.texts(css("tbody td")).chunks(4).map(it => it.join(" | ")) == [
      "Offsite planning | Di | Canceled | Mar 8, 2027",
      "Q2 budget | Ann | Booked without you | Mar 4, 2027",
      "Design review | Bo | Held | Mar 3, 2027",
    ]

    // Cy can still add times to the hiring poll, so it has only lapsed for Bo.
    expect week.bo.client.send(Server.archive.list())
      .any(it => it.id == week.hiring and it.outcome == :lapsed)
    expect week.cy.client.send(Server.overview.current()).polls.map(it => it.id) == [week.hiring]
  })
}
