// The workable times of an open poll or a search, from best to worst, where the organizer picks
// one.
import ../../src/poll_page { PollPage }
import ../../src/ranking { Candidate }
import ./booking_dialog { BookingDialog }
import ./poll_facts { is_organizer }
import ./warnings { Warnings }
import ./when
import ./wording

pub view BestTimes(poll: PollPage) {
  var chosen: Moment? = none
  live ranked =
    poll.best_first.filter_map(start => poll.times.first_where(it => it.plan.start == start))
  live bookable = @ranked.filter(it => it.verdict == :agreed and wording.refusal(poll, it) is none)
  live is_move = poll.booking is not none

  <aside class="stack" aria-label="Best times">
    <hgroup><h2>"Best times"</h2><p>"Ranked by who can come."</p></hgroup>
    if @ranked.is_empty() {
      <p class="alert danger">
        "No time is workable at the moment. "
        if is_organizer(poll) {
          "Edit the poll to propose more, or to make someone optional."
        } else {
          "The organizer can propose more."
        }
      </p>
    } else {
      <ol class="panel">
        for i, time in @ranked key time.plan.start {
          <RankedTime poll={poll} time={time} rank={i + 1}>
            if is_organizer(poll)
                and @bookable.find_where(it => it.plan.start == time.plan.start) is some(index) {
              <button
                class="small"
                class.primary={index == 0}
                aria-label="{if @is_move { "Move to" } else { "Book" }} {when.start(time.plan.start)}"
                on.click={@chosen = time.plan.start}
              >
                if @is_move { "Move" } else { "Book" }
              </button>
            }
          </RankedTime>
        }
      </ol>
    }
    if poll.times.first_where(it => @chosen == it.plan.start) is some(time) {
      <BookingDialog
        key={time.plan.start}
        poll={poll}
        time={time}
        harmless={@bookable.first_where(it => it.plan.warnings.is_empty())}
        on.choose={@chosen = value}
      />
    }
  </aside>
}

view RankedTime(poll: PollPage, time: Candidate, rank: Int, children: view()) {
  <li class="ranked">
    <div class="title">
      <span class="rank" class.first={rank == 1}>"{rank}"</span>
      <strong>{when.start(time.plan.start)}</strong>
      children()
    </div>
    <TurnoutBar time={time}/>
    <small class="tally">{wording.tally(time)}</small>
    if wording.obstacle(poll, time) is some(obstacle) { <small class="tally">{obstacle}</small> }
    if is_organizer(poll) and wording.refusal(poll, time) is some(refusal) {
      <p class="refusal alert danger">{refusal}</p>
    }
    <Warnings warnings={time.plan.warnings}/>
  </li>
}

// It has a segment for each guest, and those who can come fill it from the left.
view TurnoutBar(time: Candidate) {
  live coming = time.turnout.replies.filter(it => it.can_come())
  live willing = @coming.count(it => it.answer == :yes)

  <div class="turnout" aria-hidden="true">
    for i in 0..time.turnout.replies.size {
      <span
        class.answer-yes={i < @willing}
        class.answer-if_necessary={@willing <= i < @coming.size}
      ></span>
    }
  </div>
}
