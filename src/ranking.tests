import ../share/schedule { Answer, Span }
import ../share/turnout { Reply }
import ./helpers { march }
import ./rivals { Loss, Warning }

// `answers` has a letter for each person, of whom the first two are required: y for yes, i for if
// necessary, n for no, s for a suspended "if necessary", and - for no answer.
fn candidate(day: Int, answers: Str, loss: Loss? = none) -> Candidate {
  start = march(day, 12)
  replies = List.filled_by(answers.size, i => {
    answer: Answer? = match answers[i] {
      'y' => :yes
      'i' | 's' => :if_necessary
      'n' => :no
      else => none
    }

    Reply { person_id: "{i}", is_required: i < 2, answer, is_suspended: answers[i] == 's' }
  })

  var plan = Plan { poll_id: "", start, attendees: [], warnings: [] }
  if loss is some(lost) { plan.warnings.push(Warning { loss: lost, poll: none }) }
  expected = Turnout { span: Span(start, 60), replies }
  Candidate { turnout: expected, verdict: expected.verdict(march(1, 12)), plan }
}

test "each drawback outweighs all of those after it" {
  ranked = [
    candidate(20, "yyyy"),
    candidate(21, "yyyy"),
    candidate(19, "yyyy", :last_agreed_time),
    candidate(18, "yyyy", :last_workable_time),
    candidate(17, "yyii"),
    candidate(16, "yiyy"),
    candidate(15, "yyys"),
    candidate(14, "yyin"),
    candidate(13, "iinn"),
    candidate(12, "y-yy"),
  ]

  expect best_first(ranked.reversed()) == ranked.map(it => it.plan.start)
}

test "a time isn't ranked if it has passed, or someone required can't come" {
  unworkable = [candidate(1, "yyyy"), candidate(3, "nyyy"), candidate(4, "-syy")]
  expect best_first(unworkable).is_empty()
  expect best_first([]).is_empty()
}
