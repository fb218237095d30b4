import server/scenarios
import server/scenarios { anonymous }
import ./account { signed_in }
import ./helpers { Member, march, member }
import ./main { play }
import ./poll_page

with scenarios

fn proposal(starts: [Moment], invitee_ids: [Text]) -> Proposal {
  invitees = invitee_ids.map(id => Invitee { id, is_required: true })
  Proposal {
    details: Details { subject: "Budget" },
    minutes: 60,
    starts,
    is_organizer_required: true,
    invitees,
  }
}

fn refusal(organizer: Member, starts: [Moment], invitee_ids: [Text]) -> Text {
  _ = organizer.client.send(Server.polls.create(proposal(starts, invitee_ids))) catch e {
    return e.message
  }

  "accepted"
}

test "each mistake in a new poll is explained" {
  play(() => {
    (ann, bo, noon) = (member("Ann"), member("Bo"), march(2, 12))
    expect refusal(ann, [noon], [bo.id]) == "accepted"
    expect refusal(ann, [], [bo.id]) == "Propose at least one time."
    expect refusal(ann, [noon], []) == "Invite at least one person."
    expect refusal(ann, [noon], [ann.id]) == "That person is already invited."
    expect refusal(ann, [noon], ["nobody"]).contains("doesn't have an account")
    expect refusal(ann, [noon, noon], [bo.id]) == "That time is already in the poll."
    expect refusal(ann, [march(1, 9)], [bo.id]).contains("already passed")
    expect refusal(ann, [march(2_000, 9)], [bo.id]) == "Propose times in the next five years."
    expect refusal(ann, [noon + 1s], [bo.id]) == "A time has to start on a whole minute."

    hourly = List.filled_by(31, i => noon + i * 1h)
    expect refusal(ann, hourly[..30], [bo.id]) == "accepted"
    expect refusal(ann, hourly, [bo.id]) == "A poll can have up to 30 times."
  })
}

test "a poll is shown to its guests, and not to a stranger, an admin or a visitor" {
  play(() => {
    (ann, bo, mal) = (member("Ann"), member("Bo"), member("Mal"))
    id = ann.start_poll("Budget", [march(2, 12)], optional: [copy bo])
    expect bo.page(id).details.subject == "Budget"
    expect bo.page(id).guests.map(it => "{it.name} {it.is_required}") == ["Ann true", "Bo false"]

    for outsider in [copy mal.client, signed_in("admin")] {
      expect outsider.send(Server.poll_page.get(id)) fails e and e.kind is :not_found
    }

    expect anonymous().send(Server.poll_page.get(id)) fails e and e.kind is :signed_out
  })
}
