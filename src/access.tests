import calls { Edit, Seen }
import server/access_test { Customer }
import server/scenarios { anonymous, checkpoint, wait }
import server/two_worlds
import ./account { joined, mailed_code, signed_in }
import ./answers
import ./canceling
import ./closing
import ./decisions { Plan, Stage }
import ./helpers { Member, let_mail_go, march, member, proposal_for }
import ./main { play }
import ./organizing
import ./overview
import ./people { invited }
import ./poll_page
import ./polls { Invitee }
import ./reset
import ./topic { Details }

// This fails if a user can see or change what's another's, or use what's only for staff. It finds
// each export by itself.
test "each route keeps users apart" with scenarios {
  set_time_limit(10m)
  access_test.run(play, set_up_users, [
    :shared("/_calls/account/join"),
    :shared("/_calls/reset/*"),

    // Anyone may find anyone by name, and invite them.
    :shared_reply("/_calls/directory/search"),
    :shared_input("/_calls/polls/create /_calls/organizing/invite", "user_id"),
  ])
}

// The test above lets a `:shared` route send anything. This one plays a scene twice, changing only
// a secret, and fails if any route then sends an outsider something different.
test "only staff can tell what a member's email address is" with scenarios {
  set_time_limit(10m)
  two_worlds.run(play, worlds => {
    (admin, bo, cy, di) = (signed_in("admin"), member("bo"), member("cy"), member("di"))
    _ = worlds.secretly_either(
      owner: admin,
      outsiders: [copy bo.client, anonymous()],
      () => admin.post_call(Server.people.invite("Ann", "ann@example.com", :member)),
      () => admin.post_call(Server.people.invite("Ann", "amy@example.com", :member)),
    )
    organize(bo, cy, di)
  })
}

// Bo is in Ann's poll and in Cy's secret one, which competes with hers and then books him. Di is in
// Ann's poll too, and may or may not be in Cy's. Ann also wants to move a meeting to that time.
test "a clash gives away neither the other poll's subject nor its guest list" with scenarios {
  set_time_limit(10m)
  two_worlds.run(play, worlds => {
    (ann, bo, cy, di, tuesday) =
      (member("ann"), member("bo"), member("cy"), member("di"), march(2, 12))
    budget = ann.agreed_poll("Budget", [tuesday, march(3, 12)], [copy bo, copy di])
    retro = ann.book("Retro", march(4, 12), required: [copy bo, copy di])
    ann.search(retro, [tuesday])
    for guest in [copy bo, copy di] { guest.answer(retro, tuesday, :yes) }
    first = proposal_for("Layoffs", [tuesday], [copy bo])
    second = proposal_for("Bonuses", [tuesday], [copy bo], [copy di])
    _ = worlds.secretly_either(
      owner: cy.client,
      outsiders: [copy ann.client, signed_in("admin"), anonymous()],
      () => cy.client.post_call(Server.polls.create(first)),
      () => cy.client.post_call(Server.polls.create(second)),
    )

    secret = copy cy.client.send(Server.overview.current()).polls[0].id
    expect ann.time(budget, tuesday).plan.warnings.size == 1
    expect ann.time(retro, tuesday).plan.warnings.size == 1
    bo.answer(secret, tuesday, :yes)
    cy.close(secret, tuesday)
    expect ann.close(budget, tuesday) fails e and e.message.contains("is now booked")
    expect ann.move(retro, tuesday) fails e and e.message.contains("is now booked")
    organize(ann, bo, di)
  })
}

// Cy books either Bo or Di. Ed asks each person for that time in a poll of its own, and then starts
// one more, whose warnings would leave out the polls that wait for someone who is booked.
test "an outsider's own polls can't tell them who is in a hidden meeting" with scenarios {
  set_time_limit(10m)
  two_worlds.run(play, worlds => {
    (ann, bo, cy, di, ed) = (member("ann"), member("bo"), member("cy"), member("di"), member("ed"))
    noon = march(2, 12)
    secret = cy.agreed_poll("Layoffs", [noon], [copy bo, copy di])
    _ = worlds.secretly_either(
      owner: cy.client,
      outsiders: [copy ed.client],
      () => cy.client.post_call(Server.organizing.remove_guest(secret, di.id)),
      () => cy.client.post_call(Server.organizing.remove_guest(secret, bo.id)),
    )
    cy.close(secret, noon)

    for i, suspect in [copy ann, copy bo, copy cy, copy di] {
      _ = ed.start_poll("Probe {i}", [noon], required: [suspect])
    }

    _ = ed.page(ed.start_poll("Last probe", [noon], optional: [ann]))
    moving = ed.start_poll("Moving probe", [march(4, 12), noon], optional: [copy bo, copy di])
    ed.close(moving, march(4, 12))
    ed.search(moving)
    _ = ed.page(moving)
    organize(ed, bo, di)
  })
}

test "the admin who disables an organizer learns nothing of their poll" with scenarios {
  play(() => {
    (admin, bo, cy, tuesday) = (signed_in("admin"), member("bo"), member("cy"), march(2, 12))
    since = checkpoint()
    id = cy.agreed_poll("Layoffs", [tuesday], [copy bo])
    plan = cy.time(id, tuesday).plan
    if each(false, true) { cy.close(id, tuesday) }
    details = Details { subject: "Layoffs", place: "Room 9" }
    cy.save_details(id, details)
    cy.set_disabled(true)
    if each(false, true) { bo.cancel(id) }

    stage = bo.page(id).stage
    replies = [id, "no-such-poll"].map(
      poll_id => [
        admin.post_call(Server.poll_page.get(poll_id)),
        admin.post_call(Server.canceling.cancel(Seen.of(Stage { ..stage, poll_id }))),
        admin.post_call(Server.closing.close(Seen.of(Plan { ..plan, poll_id }))),
        admin.post_call(Server.organizing.update_details(poll_id, Edit.of(details, details))),
      ].map(it => "{it.status()} {it.body}")
    )

    expect replies[0] == replies[1] and replies[0].all(it => it.starts_with("404"))
    let_mail_go()
    expect since.outgoing_calls("MAIL").size == since.outgoing_calls("MAIL bo@example.com").size
  })
}

// Makes the calls for which two_worlds can't find arguments by itself.
fn organize(outsider: Member, guest: Member, latecomer: Member) {
  id = outsider.start_poll("Review", [march(2, 12)], required: [guest])
  outsider.add_time(id, march(2, 12, 30))
  outsider.client.send(Server.answers.decline_rest(id, [march(2, 12)]))
  outsider.invite(id, latecomer, is_required: true)

  for call in [Server.canceling.reopen(id), Server.canceling.delete(id)] {
    outsider.cancel(id)
    outsider.client.send(call)
  }

  change_plans(outsider, guest, "Workshop")
  since = checkpoint()
  outsider.client.send(Server.reset.send_link("di@example.com"))
  outsider.client.send(Server.reset.set_password(mailed_code("di", since), "a-password"))
}

// Has `user` make each call that changes a booked meeting.
fn change_plans(user: Member, colleague: Member, subject: Str) {
  id = colleague.book(subject, march(9, 12), optional: [copy user])
  user.drop_out(id)
  user.decline(id)
  user.join(id)

  own_id = user.book(subject, march(10, 12), required: [copy colleague])
  user.search(own_id, [march(11, 12)])
  colleague.answer(own_id, march(11, 12), :yes)
  user.move(own_id, march(11, 12))
  user.search(own_id)
  user.keep_time(own_id)
}

// List what a lower role may use after `except`, so that a route that's added later is refused too.
const only_for_admins = """
  /_calls/people/* except /_calls/people/list /_calls/people/invite /_calls/people/withdraw
  /_calls/people/set_disabled
  """

// This is called for each of two users, on one server. If the test can't make an export work, it
// prints a line to add here, and a release waits for that.
fn set_up_users(name: Str) -> Customer {
  (user, signed_out, admin) = (member(name), joined("old-{name}"), signed_in("admin"))
  expect signed_out.post("/_calls/sign_out", "").status() == 204
  ((clerk, _), (leaver, leaver_id)) =
    (invited("clerk-{name}", :staff), invited("left-{name}", :staff))
  colleague = member("{name}-colleague")
  id = user.start_poll("{name}'s budget", [march(2, 12), march(2, 14)], required: [copy colleague])
  user.answer(id, march(2, 12), :if_necessary)
  user.client.send(Server.answers.decline_rest(id, [march(2, 12), march(2, 14)]))
  latecomer = Invitee { user_id: leaver_id, is_required: false }
  user.client.send(Server.organizing.invite(id, latecomer))
  user.close(user.agreed_poll("{name}'s review", [march(3, 12)], [colleague]), march(3, 12))
  user.cancel(user.agreed_poll("{name}'s party", [march(4, 12)], [colleague]))
  change_plans(user, colleague, "{name}'s workshop")
  Customer {
    people: [user.client, colleague.client],
    staff: [copy admin, copy clerk],  // They manage accounts. polls.tests keeps them out of polls.
    staff_only: ["/_calls/people/*"],
    refused: [(signed_out, "/_calls/account/my_name"), (clerk, only_for_admins)],
    leavers: [(leaver, admin.new_call(Server.people.set_disabled(leaver_id, true)))],
  }
}
