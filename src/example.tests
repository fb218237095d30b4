// Plays the example in README.md, step by step. Change the two together.
import test_tabs { BrowserTab, css, open_tab }
import server/scenarios { wait }
import ./account { join_by_form }
import ./helpers { invite_by_name }
import ./main { play }

with scenarios, test_tabs

const ten = "Tue, Mar 2 at 10:00 AM"

fn send_poll(tab: BrowserTab, subject: Str, guest: Str) {
  tab.click("New poll")
  tab.type("Subject", subject)
  invite_by_name(tab, guest)
  tab.click("Propose {ten}")
  tab.click("Send poll")
}

fn go_to_poll(tab: BrowserTab, subject: Str) {
  tab.click("Polls")
  tab.click(subject)
}

test "booking one of two competing polls suspends the other's answers, and canceling restores them" {
  play(() => {
    (ann, bo) = (open_tab("/"), open_tab("/", browser: "private window"))
    join_by_form(ann, "Ann")
    join_by_form(bo, "Bo")
    send_poll(ann, "Talk", guest: "Bo")
    send_poll(bo, "Panel", guest: "Ann")
    for (tab, subject) in [(ann, "Panel"), (bo, "Talk")] {
      go_to_poll(tab, subject)
      tab.click("Yes: {ten}")
    }

    go_to_poll(ann, "Talk")
    go_to_poll(bo, "Panel")
    expect ann.texts(css(".cost")) == ["This would take the last workable time from Panel."]

    for label in ["Book {ten}", "Book it anyway"] { ann.click(label) }
    wait(5s)
    expect bo.texts(css(".mark")) == ["Yes, suspended", "Yes, suspended"]
    expect bo.texts(css(".standing")) == ["Ruled out: you and Ann got booked elsewhere"]

    for label in ["Cancel meeting", "Yes, cancel it"] { ann.click(label) }
    wait(5s)
    expect bo.texts(css(".mark")) == ["Yes", "Yes"] and bo.is_visible("Book {ten}")
  })
}
