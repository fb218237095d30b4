// The times of an open poll or a search, where a guest answers. They stay in date order, so that no
// row moves while someone works down the list.
import icons { Icon }
import ../../share/schedule { Answer }
import ../../src/agenda { Commitment }
import ../../src/answers { TimeId }
import ../../src/poll_page { PollPage }
import ../../src/ranking { Candidate }
import ./answer_look { AnswerIcon }
import ./when { DateTile }
import ./wording

pub view TimeList(poll: PollPage, commitments: [Commitment]) {
  live is_required = poll.guests.any(it => it.id == poll.my_id and it.is_required)
  live unanswered = poll.times
    .filter(it => it.verdict != :passed and it.turnout.reply_of(poll.my_id)?.answer is none)
    .map(it => it.plan.start)

  <section class="stack" aria-label="Your answers">
    <hgroup>
      <h2>
        if poll.booking is none { "When can you come?" } else { "When could you come instead?" }
      </h2>
      <p>
        if @is_required {
          "You're required, so your no rules a time out. "
        } else {
          "You're optional. "
        }
        {when.zone_note()}
      </p>
    </hgroup>
    <ul class="panel">
      for time in poll.times key time.plan.start {
        <TimeRow poll={poll} time={time} commitments={commitments}/>
      }
    </ul>
    if @unanswered.size > 1 {
      <div class="row">
        <button class="end" on.click={await Server.answers.decline_rest(poll.id, @unanswered)}>
          "Say no to the remaining {@unanswered.size}"
        </button>
      </div>
    }
  </section>
}

view TimeRow(poll: PollPage, time: Candidate, commitments: [Commitment]) {
  live span = time.turnout.span
  live mine = time.turnout.reply_of(poll.my_id)
  live clashing = commitments.filter(it => it.poll_id != poll.id and it.span.overlaps(@span))

  <li class="time" class.lost={not time.verdict.is_workable}>
    <DateTile at={@span.start}/>
    <div class="about">
      <strong>{when.hours(@span)}</strong>
      <small class="standing">{wording.obstacle(poll, time) else wording.tally(time)}</small>
      if time.verdict != :passed {
        <OwnClashes clashing={@clashing} is_suspended={@mine?.is_suspended == true}/>
      }
    </div>
    if time.verdict != :passed {
      <AnswerButtons
        time={TimeId { poll_id: poll.id, start: @span.start }}
        saved={@mine?.answer}
        is_suspended={@mine?.is_suspended == true}
      />
    }
  </li>
}

// What the reader has at the same time in their other polls. Nobody else sees this.
view OwnClashes(clashing: [Commitment], is_suspended: Bool) {
  live booked = wording.subjects(clashing.filter(it => it.hold == :booked))
  live accepted = wording.subjects(clashing.filter(it => it.hold is :yes | :if_necessary))

  if @booked is some(meetings) {
    <small class="clash">
      <Icon name={icons.circle_pause}/>
      if is_suspended {
        "Your answer is suspended while you're booked for {meetings}"
      } else {
        "You're booked for {meetings}"
      }
    </small>
  } else if @accepted is some(polls) {
    <small class="clash"><Icon name={icons.layers}/>"You've offered this time to {polls}"</small>
  }
}

view AnswerButtons(time: TimeId, saved: Answer?, is_suspended: Bool) {
  // A press shows at once, and goes back if it's refused.
  live chosen = if Server.answers.set.pending_for(time) is some(call) {
    some(call.answer)
  } else {
    saved
  }

  <div
    class="answers"
    class.suspended={is_suspended}
    role="group"
    aria-label={when.start(time.start)}
  >
    for answer in Answer.all {
      <button
        class="answer-{answer.name}"
        aria-label="{answer_look.label(answer)}: {when.start(time.start)}"
        aria-pressed={@chosen == answer}
        on.click={Server.answers.set(time, answer)}
      >
        <AnswerIcon answer={answer}/>
        {answer_look.label(answer)}
      </button>
    }
  </div>
}
