import tasks
import server/scenarios { kill, start, wait }
import ./account { signed_in }
import ./answers { TimeId }
import ./helpers { march, member, proposal_for }
import ./main { play }
import ./polls { Proposal }
import ./people

with scenarios

test "a poll closes only once everyone who is required has accepted, and only by its organizer" {
  play(() => {
    (ann, bo, mal, noon) = (member("Ann"), member("Bo"), member("Mal"), march(2, 12))
    id = ann.start_poll("Budget", [noon], required: [copy bo])
    expect ann.close(id, noon) fails e
      and e.message == "Bo is required, and hasn't answered for that time."
    bo.answer(id, noon, :no)
    expect ann.close(id, noon) fails e and e.message == "Bo is required, and said no to that time."
    bo.answer(id, noon, :if_necessary)

    closing = Server.closing.close(Seen.of(ann.time(id, noon).plan))
    expect bo.client.send(closing) fails e and e.message == "Only the poll's organizer can do that."
    expect mal.client.send(closing) fails e and e.kind is :not_found
    ann.client.send(closing)
    expect ann.client.send(closing) fails e and e.message.contains("has closed")
    expect bo.answer(id, noon, :no) fails e and e.message.contains("has closed")
  })
}

test "a poll doesn't close on a time that has begun" {
  play(() => {
    (ann, bo, ten) = (member("Ann"), member("Bo"), march(1, 10))
    id = ann.agreed_poll("Budget", [ten], [bo])
    wait(1h)
    expect ann.close(id, ten) fails e and e.message == "That time has already passed."
  })
}

test "closing suspends the answers that overlap the meeting, and not those that touch it" {
  play(() => {
    (ann, bo, cy, noon) = (member("Ann"), member("Bo"), member("Cy"), march(2, 12))
    times = [noon - 60m, noon - 59m, noon + 59m, noon + 60m]
    hiring = cy.agreed_poll("Hiring", times, [copy bo])
    ann.close(ann.agreed_poll("Budget", [noon], [bo]), noon)
    expect times.map(it => cy.replies(hiring, it))
      == ["agreed: yes, yes", "ruled_out: yes, (yes)", "ruled_out: yes, (yes)", "agreed: yes, yes"]
    expect cy.close(hiring, times[1]) fails e
      and e.message == "Bo is required, and is now booked at that time."
    cy.close(hiring, times[0])
  })
}

test "a meeting of an hour, or just over, suspends answers up to its last minute" {
  play(() => {
    (ann, bo, cy, ten) = (member("Ann"), member("Bo"), member("Cy"), march(8, 10))
    times = [ten - 60m, ten - 59m, ten + 59m, ten + 60m, ten + 61m]
    panel = cy.agreed_poll("Panel", times, [copy bo])
    (minutes, last) = each((60, 2), (61, 3))
    asked = Proposal { ..proposal_for("Talk", [ten], [copy bo]), minutes }
    talk = ann.create(asked)
    bo.answer(talk, ten, :yes)
    ann.close(talk, ten)
    expect times.filter(it => cy.replies(panel, it).contains("(yes)")) == times[1..=last]
  })
}

test "the longest meeting suspends an answer in its last minute, even one that's given later" {
  play(() => {
    (ann, bo, eight, late) = (member("Ann"), member("Bo"), march(2, 8), march(2, 19, 59))
    all_day = Proposal { ..proposal_for("Retreat", [eight], optional: [copy bo]), minutes: 720 }
    ann.close(ann.create(all_day), eight)
    expect bo.replies(bo.agreed_poll("Dinner", [late], [ann]), late) == "ruled_out: yes, (yes)"
  })
}

test "an optional person is booked only if they accepted, and are still free" {
  play(() => {
    (ann, bo, cy, di, ed) = (member("Ann"), member("Bo"), member("Cy"), member("Di"), member("Ed"))
    noon = march(2, 12)
    id = ann.start_poll("Budget", [noon], optional: [copy bo, copy cy, copy di, copy ed])
    bo.answer(id, noon, :if_necessary)
    cy.answer(id, noon, :no)
    di.answer(id, noon, :yes)
    as_first_seen = Seen.of(ann.time(id, noon).plan)
    di.close(di.start_poll("Dentist", [noon], optional: [ed]), noon)

    expect ann.replies(id, noon) == "agreed: yes, if_necessary, no, (yes), -"
    expect ann.client.send(Server.closing.close(as_first_seen)) fails e
      and e.code == "changed_elsewhere"
    ann.close(id, noon)
    expect ann.page(id).booking?.attendees == some([ann.id, bo.id])
  })
}

test "of three organizers who race for the same person, exactly one books them" {
  play(() => {
    (bo, noon) = (member("Bo"), march(2, 12))
    organizers = ["Ann", "Cy", "Di"].map(name => member(name))
    ids = organizers.map(it => it.agreed_poll("Budget", [noon], [bo]))
    plans = List.filled_by(3, i => organizers[i].time(ids[i], noon).plan)
    simulate(only: [], () => {
      replies = tasks.map_index(
        3,
        i => organizers[i].client.post_call(Server.closing.close(Seen.of(plans[i]))),
      )
      expect replies.count(it => it.contains("Bo is required, and is now booked")) == 2
      expect plans.count(it => bo.page(it.poll_id).stage.status == :closed) == 1
    })
  })
}

test "when a refusal races with closing, just one of them is saved" {
  play(() => {
    (ann, bo, noon) = (member("Ann"), member("Bo"), march(2, 12))
    id = ann.agreed_poll("Budget", [noon], [copy bo])
    closing = Server.closing.close(Seen.of(ann.time(id, noon).plan))
    refusing = Server.answers.set(TimeId { poll_id: id, start: noon }, :no)
    simulate(only: [], () => {
      replies = tasks.map_index(2, i => {
        if i == 0 { ann.client.post_call(closing) } else { bo.client.post_call(refusing) }
      })

      if bo.page(id).booking is none {
        expect replies[0].contains("Bo is required, and said no") and replies[1].status() == 200
      } else {
        expect replies[0].status() == 200 and replies[1].contains("This poll has closed")
      }
    })
  })
}

test "a poll closes once, even if the server crashes or its disk fails" {
  play(() => {
    (ann, bo, noon) = (member("Ann"), member("Bo"), march(2, 12))
    (budget, hiring) =
      (ann.agreed_poll("Budget", [noon], [bo]), bo.agreed_poll("Hiring", [noon], [ann]))
    closing = Server.closing.close(Seen.of(ann.time(budget, noon).plan))
    same_call = ann.client.with_header("idempotency-key", "closing")
    _ = simulate(() => same_call.post_call(closing))
    same_call.send(closing)
    kill()
    start([])
    expect bo.replies(hiring, noon) == "ruled_out: (yes), (yes)"
  })
}

test "a poll in which nobody is required still needs someone to come" {
  play(() => {
    (ann, bo, noon) = (member("Ann"), member("Bo"), march(2, 12))
    lunch = proposal_for("Lunch", [noon], optional: [copy bo])
    id = ann.create(Proposal { ..lunch, is_organizer_required: false })
    expect ann.replies(id, noon) == "waiting: -, -"
    expect ann.close(id, noon) fails e and e.message == "Nobody can come at that time."
    for guest in [copy ann, copy bo] { guest.answer(id, noon, :no) }
    expect ann.replies(id, noon) == "ruled_out: no, no"
    bo.answer(id, noon, :yes)
    ann.close(id, noon)
    expect ann.page(id).booking?.attendees == some([bo.id])
  })
}

// ## Guests who have left

const remove_bo = "Bo's account is disabled. Remove them from the poll to book this time."

test "a poll doesn't close on someone who is disabled, until they're enabled again" {
  play(() => {
    (ann, bo, monday) = (member("Ann"), member("Bo"), march(8, 10))
    id = ann.agreed_poll("Budget", [monday], [copy bo])
    as_loaded_before = Server.closing.close(Seen.of(ann.time(id, monday).plan))
    bo.set_disabled(true)
    expect ann.close(id, monday) fails e and e.message == remove_bo
    expect ann.client.send(as_loaded_before) fails e and e.message == remove_bo
    expect ann.replies(id, monday) == "agreed: yes, yes"

    bo.set_disabled(false)
    ann.client.send(as_loaded_before)
    expect ann.page(id).booking?.attendees == some([ann.id, bo.id])
  })
}

test "when disabling races with closing, the poll either closes first or is refused" {
  play(() => {
    (admin, ann, bo, noon) = (signed_in("admin"), member("Ann"), member("Bo"), march(2, 12))
    id = ann.agreed_poll("Budget", [noon], [copy bo])
    closing = Server.closing.close(Seen.of(ann.time(id, noon).plan))
    disabling = Server.people.set_disabled(bo.id, true)
    simulate(only: [], () => {
      replies = tasks.map_index(2, i => {
        if i == 0 { ann.client.post_call(closing) } else { admin.post_call(disabling) }
      })

      expect replies[1].status() == 200
      expect if ann.page(id).booking is none {
        replies[0].contains(remove_bo)
      } else {
        replies[0].status() == 200
      }
    })
  })
}

test "an optional guest who is disabled only holds up the times that would book them" {
  play(() => {
    (ann, bo, cy) = (member("Ann"), member("Bo"), member("Cy"))
    (monday, tuesday, wednesday, thursday) =
      (march(8, 10), march(9, 10), march(10, 10), march(11, 10))
    times = [monday, tuesday, wednesday, thursday]
    id = ann.start_poll("Budget", times, required: [copy cy], optional: [copy bo])
    for time in times { cy.answer(id, time, :yes) }
    bo.answer(id, monday, :if_necessary)
    bo.answer(id, tuesday, :no)
    bo.answer(id, wednesday, :yes)
    bo.close(bo.start_poll("Dentist", [wednesday], optional: [copy cy]), wednesday)

    before = ann.page(id)
    bo.set_disabled(true)
    expect ann.page(id).times == before.times and ann.page(id).best_first == before.best_first
    expect ann.close(id, monday) fails e and e.message == remove_bo

    chosen = each(monday, tuesday, wednesday, thursday)
    if chosen == monday { ann.remove(id, bo) }
    ann.close(id, chosen)
    expect ann.page(id).booking?.attendees == some([ann.id, cy.id])
  })
}
