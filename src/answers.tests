import tasks
import server/scenarios { kill, start, wait }
import ./helpers { march, member }
import ./main { play }

with scenarios

test "a time waits for required people, and only they can rule it out" {
  play(() => {
    (ann, bo, cy, noon) = (member("Ann"), member("Bo"), member("Cy"), march(2, 12))
    id = ann.start_poll("Budget", [noon], required: [copy bo], optional: [copy cy])
    expect ann.replies(id, noon) == "waiting: yes, -, -"
    cy.answer(id, noon, :no)
    expect ann.replies(id, noon) == "waiting: yes, -, no"
    bo.answer(id, noon, :if_necessary)
    expect ann.replies(id, noon) == "agreed: yes, if_necessary, no"
    bo.answer(id, noon, :no)
    expect ann.replies(id, noon) == "ruled_out: yes, no, no"
  })
}

test "a stranger can't answer, and nobody can for a time that has passed or isn't offered" {
  play(() => {
    (ann, bo, mal, ten) = (member("Ann"), member("Bo"), member("Mal"), march(1, 10))
    id = ann.start_poll("Budget", [ten], required: [copy bo])
    expect mal.answer(id, ten, :no) fails e and e.kind is :not_found
    expect mal.client.send(Server.answers.decline_rest(id, [ten])) fails e and e.kind is :not_found
    expect bo.answer(id, march(1, 11), :yes) fails e
      and e.message == "That time is no longer in the poll."
    wait(1h)
    expect bo.answer(id, ten, :yes) fails e and e.message == "That time has already passed."
    expect bo.replies(id, ten) == "passed: yes, -"
  })
}

test "declining the rest leaves alone what's been answered, and what wasn't shown" {
  play(() => {
    (ann, bo) = (member("Ann"), member("Bo"))
    times = [march(2, 9), march(2, 10), march(2, 11)]
    id = ann.start_poll("Budget", times, required: [copy bo])
    bo.answer(id, times[0], :yes)
    bo.client.send(Server.answers.decline_rest(id, times[..2]))
    expect times.map(it => ann.replies(id, it))
      == ["agreed: yes, yes", "ruled_out: yes, no", "waiting: yes, -"]
  })
}

test "answers that are given at the same moment are all kept, even after a crash" {
  play(() => {
    (ann, guests, noon) =
      (member("Ann"), ["Bo", "Cy", "Di"].map(name => member(name)), march(2, 12))
    id = ann.start_poll("Budget", [noon], optional: guests)
    _ = tasks.map_index(3, i => guests[i].answer(id, noon, Answer.all[i]))
    kill()
    start([])
    expect ann.replies(id, noon) == "agreed: yes, yes, if_necessary, no"
  })
}
