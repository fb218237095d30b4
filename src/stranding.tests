import calls { Seen }
import tasks
import server/scenarios { Checkpoint, checkpoint, kill, last_as_reply, set_peer, start, wait }
import ./attending
import ./closing
import ./helpers { Member, in_an_outage, let_mail_go, mail_to, march, member, once_mail_has_gone }
import ./main { play }
import ./overview
import ./topic { Details }

with scenarios

const monday = march(8, 10)
const tuesday = march(9, 10)

data Clash { ann: Member, bo: Member, cy: Member, panel: Text, talk: Text }

// Cy's panel requires Bo, and Ann's talk has both as optional guests. Bo says yes to all of these
// times, and Cy says no to the talk's.
fn clash(panel_starts: [Moment] = [monday + 30m], talk_starts: [Moment] = [monday]) -> Clash {
  (ann, bo, cy) = (member("Ann"), member("Bo"), member("Cy"))
  panel = cy.agreed_poll("Panel", panel_starts, [copy bo])
  talk = ann.start_poll("Talk", talk_starts, optional: [copy bo, copy cy])
  for start in talk_starts {
    bo.answer(talk, start, :yes)
    cy.answer(talk, start, :no)
  }

  let_mail_go()
  Clash { ann, bo, cy, panel, talk }
}

// All the mail that says a poll has no time left, as in "Cy: “Panel” has no…".
fn alarms(since: Checkpoint) -> List<Text> {
  ["Ann", "Bo", "Cy", "Di"].flat_map(name => {
    mail_to(name, since).filter(it => it.contains("workable")).map(it => "{name}: {it}")
  })
}

fn told(how: Str, organizer: Str = "Ann") -> Text {
  "Cy: “Panel” has no workable time left. {how} “Talk”, which took its last one. "
    + "That meeting is organized by {organizer}."
}

const by_booking = told("Ann has booked a time for")

// ## Who is told

test "an organizer is mailed once each time that a booking takes their poll's last time" {
  play(() => {
    Clash { ann, bo, panel, talk, .. } = clash()
    since = checkpoint()
    ann.close(talk, monday)
    expect alarms(since) == [by_booking]
    expect ["Ann", "Bo", "Cy"].map(name => mail_to(name, since).size) == [0, 1, 2]
    sent = since.outgoing_calls("MAIL Cy@")
      .filter(it => it.header("subject") == "No workable time: Panel")
    expect last_as_reply(sent).body.lines()[1..] == ["", "https://app.example/polls/{panel}"]

    bo.drop_out(talk)
    bo.join(talk)
    expect alarms(since) == [by_booking, told("Bo has joined")]
  })
}

test "a time that waits for an answer is still workable, and refusing it mails nobody" {
  play(() => {
    Clash { ann, bo, cy, panel, talk } = clash()

    // The talk would suspend a yes to the second of these, but the page can't show that yet.
    unanswered = each(tuesday, monday)
    cy.add_time(panel, unanswered)
    since = once_mail_has_gone()
    ann.close(talk, monday)
    expect alarms(since).is_empty()
    bo.answer(panel, unanswered, each(:no, :yes))
    expect alarms(since).is_empty()
  })
}

test "a move that takes a last time is told of, unless the time that it frees saves the poll" {
  play(() => {
    is_saved = each(false, true)
    Clash { ann, talk, .. } = clash(
      if is_saved { [monday + 1h, monday - 30m] } else { [monday + 1h] },
      [monday, monday + 30m],
    )
    since = checkpoint()
    ann.close(talk, monday)
    ann.search(talk)
    expect alarms(since).is_empty()
    ann.move(talk, monday + 30m)
    expect alarms(since) == if is_saved { [] } else { [told("Ann has moved")] }
  })
}

test "a poll that has no time already loses none to a move, or to a second meeting" {
  play(() => {
    Clash { ann, bo, talk, .. } = clash(talk_starts: [monday - 15m, monday])
    ann.close(talk, monday - 15m)
    since = once_mail_has_gone()
    ann.search(talk)
    ann.move(talk, monday)
    _ = ann.book("Lunch", monday + 1h, required: [bo])
    expect alarms(since).is_empty()
  })
}

test "a lost last time isn't mailed if the poll's own organizer took it, or if it's a search's" {
  play(() => {
    is_search = each(false, true)
    Clash { ann, bo, cy, panel, talk } =
      clash(if is_search { [monday + 30m, tuesday] } else { [monday + 30m] })
    since = checkpoint()
    if is_search {
      cy.close(panel, tuesday)
      cy.search(panel)
      ann.close(talk, monday)
    } else {
      _ = cy.book("Lunch", monday, required: [bo])
    }

    expect cy.page(panel).best_first.is_empty() and alarms(since).is_empty()
  })
}

test "a time that has passed saves no poll, and the clock or an edit mails nobody" {
  play(() => {
    soon = march(1, 10)
    Clash { ann, cy, panel, talk, .. } = clash([soon, monday + 30m])
    (since, is_booked_first) = (checkpoint(), each(false, true))
    if is_booked_first { ann.close(talk, monday) }
    if each(false, true) { wait(1h) } else { cy.remove_time(panel, soon) }

    if not is_booked_first { ann.close(talk, monday) }
    expect alarms(since) == if is_booked_first { [] } else { [by_booking] }
  })
}

test "an organizer is told of a guest who joins their own meeting, and of each poll that loses" {
  play(() => {
    (bo, cy, di) = (member("Bo"), member("Cy"), member("Di"))
    talk = cy.book("Talk", monday, optional: [copy di])
    cy.invite(talk, bo)
    for subject in ["Panel", "Retro"] {
      id = cy.start_poll(subject, [monday], required: [copy bo])
      cy.set_required(id, cy, false)
      bo.answer(id, monday, :if_necessary)
    }

    since = once_mail_has_gone()
    bo.join(talk)
    due = told("Bo has joined", organizer: "you")
    expect alarms(since).sorted() == [due, due.replace("Panel", "Retro")]
  })
}

test "a disabled organizer isn't mailed, and the booking goes through" {
  play(() => {
    Clash { ann, cy, talk, .. } = clash()
    cy.set_disabled(true)
    since = checkpoint()
    ann.close(talk, monday)
    expect alarms(since).is_empty() and ann.coming(talk) == "Ann, Bo"
  })
}

test "the mail about a last time neither counts toward the daily limit nor is stopped by it" {
  play(() => {
    Clash { ann, bo, cy, talk, .. } = clash()
    chat = ann.book("Chat", tuesday, required: [copy cy])
    for i in 0..97 { ann.save_details(chat, Details { subject: "Chat {i}" }) }
    since = once_mail_has_gone()
    ann.close(talk, monday)
    expect alarms(since) == [by_booking]

    ann.save_details(chat, Details { subject: "The hundredth" })
    expect ann.save_details(chat, Details { subject: "One more" }) fails e
      and e.message.contains("tomorrow")
    ann.cancel(talk)
    _ = ann.book("Lunch", monday, required: [bo])
    expect alarms(since).size == 2
  })
}

// ## What an outsider is told

const by_another_meeting =
  "Cy: “Panel” has no workable time left. Another meeting took its last one. "
    + "The poll shows whose answers are suspended, so you can ask them."

test "someone who isn't part of the meeting's poll when the mail goes learns nothing of it" {
  play(() => {
    Clash { ann, bo, cy, talk, .. } = clash(talk_starts: [monday, tuesday])
    (how, is_removed_first) = (each("close", "join", "move"), each(false, true))
    if how == "join" { bo.answer(talk, monday, :no) }
    if how != "close" {
      ann.close(talk, if how == "join" { monday } else { tuesday })
    }

    if how == "move" { ann.search(talk) }
    if is_removed_first { ann.remove(talk, cy) }
    let_mail_go()

    since = in_an_outage(() => {
      match how {
        "close" => ann.close(talk, monday)
        "join" => bo.join(talk)
        else => ann.move(talk, monday)
      }

      if not is_removed_first { ann.remove(talk, cy) }
    })

    expect alarms(since) == [by_another_meeting]
    [sent] = since.outgoing_calls("MAIL Cy@") else panic("Cy gets no other mail")
    expect sent.header("subject") == "No workable time: Panel"
    expect ["Talk", "Ann", "Bo ", talk].all(it => not last_as_reply([sent]).contains(it))
  })
}

// ## While the relay is down

test "the mail about a last time is dropped if the poll has one again, or is no longer open" {
  play(() => {
    Clash { ann, cy, panel, talk, .. } = clash()
    since = in_an_outage(() => {
      ann.close(talk, monday)
      match each(0..3) {
        0 => cy.add_time(panel, tuesday)
        1 => cy.cancel(panel)
        else => ann.cancel(talk)
      }
    })

    expect alarms(since).is_empty()
  })
}

type Rescue =
  | add_time
  | answer
  | make_optional
  | remove_from_panel
  | reopen_panel
  | cancel_talk
  | drop_out
  | remove_from_talk
  | move_talk

test "the mail about a last time stays dropped if the poll regains one and an answer ends that" {
  rescue = each(Rescue.all)
  play(() => {
    Clash { ann, bo, cy, panel, talk } = clash([monday + 30m, tuesday], [monday, monday + 48h])
    bo.answer(panel, tuesday, :no)
    since = in_an_outage(() => {
      ann.close(talk, monday)
      match rescue {
        :add_time => cy.add_time(panel, tuesday + 1h)
        :answer => bo.answer(panel, tuesday, :yes)
        :make_optional => cy.set_required(panel, bo, false)
        :remove_from_panel => cy.remove(panel, bo)
        :reopen_panel => {
          cy.cancel(panel)
          cy.reopen(panel)
        }
        :cancel_talk => ann.cancel(talk)
        :drop_out => bo.drop_out(talk)
        :remove_from_talk => ann.remove(talk, bo)
        :move_talk => {
          ann.search(talk)
          ann.move(talk, monday + 48h)
        }
      }

      for start in cy.page(panel).best_first { cy.answer(panel, start, :no) }
    })

    expect cy.page(panel).best_first.is_empty() and alarms(since).is_empty()
  })
}

test "of several losses of a last time in one outage, only the latest is told of" {
  play(() => {
    Clash { ann, bo, talk, .. } = clash()
    since = in_an_outage(() => {
      ann.close(talk, monday)
      bo.drop_out(talk)
      bo.join(talk)
    })

    expect alarms(since) == [told("Bo has joined")]
  })
}

test "the mail about a last time outlives its deleted meeting, while another holds that time" {
  play(() => {
    Clash { ann, bo, talk, .. } = clash()
    since = in_an_outage(() => {
      ann.close(talk, monday)
      _ = ann.book("Lunch", monday + 1h, required: [copy bo])
      ann.cancel(talk)
      ann.delete(talk)
    })

    expect alarms(since) == [by_another_meeting]
  })
}

test "the mail about a last time goes however late, even if the guest has since refused it" {
  play(() => {
    Clash { ann, bo, panel, talk, .. } = clash()
    since = in_an_outage(() => {
      ann.close(talk, monday)
      bo.answer(panel, monday + 30m, :no)
      wait(96h)
    })

    wait(10m)
    expect alarms(since) == [by_booking]
  })
}

// ## Races and crashes

test "when two people join meetings that take a poll's two times at once, there's one mail" {
  play(() => {
    (ann, cy, guests, starts) =
      (member("Ann"), member("Cy"), [member("Bo"), member("Di")], [monday, tuesday])
    _ = cy.agreed_poll("Panel", starts, guests)
    joinings = [0, 1].map(i => {
      talk = ann.book("Talk", starts[i], optional: [member("Ed{i}")])
      ann.invite(talk, guests[i])
      Server.attending.join(Seen.of(guests[i].plan_to_join(talk)))
    })

    since = once_mail_has_gone()
    simulate(only: [], () => {
      replies = tasks.map_index(2, i => guests[i].client.post_call(joinings[i]))

      // Whoever comes second now has a warning to see.
      [late] = [0, 1].filter(i => replies[i].status() != 200) else panic("just one is refused")
      guests[late].join(guests[late].client.send(Server.overview.current()).invitations[0].id)
      expect alarms(since) == [by_another_meeting]
    })
  })
}

test "a last time is mailed just if the booking was saved, even through a crash or a bad disk" {
  play(() => {
    Clash { ann, talk, .. } = clash()
    closing = Server.closing.close(Seen.of(ann.time(talk, monday).plan))
    set_peer("smtp", :down, optional: true)
    _ = simulate(() => ann.client.post_call(closing))
    kill()
    since = checkpoint()
    set_peer("smtp", :ok, optional: true)
    start([])
    wait(10m)
    expect alarms(since) == if ann.page(talk).booking is none { [] } else { [by_booking] }
  })
}
