// The organizer's last look at a time, before closing the poll on it or moving its meeting there.
import calls
import widgets/dialog
import ../../src/closing
import ../../src/moving
import ../../src/poll_page { PollPage }
import ../../src/ranking { Candidate }
import ./warnings { Warnings }
import ./when
import ./wording

// `harmless` is the best time that costs other polls nothing. `on.choose` is given the start to
// show next, or none to close the dialog.
pub view BookingDialog(poll: PollPage, time: Candidate, harmless: Candidate?, on.choose: Moment?) {
  live plan = time.plan
  live decision = calls.deciding_on(@plan)
  live refusal = wording.refusal(poll, time)
  live left_out = poll.guests.map(it => it.id).filter(id => not @plan.attendees.has(id))
  live is_move = poll.booking is not none
  live verb = if @is_move { "Move" } else { "Book" }
  live question = if @is_move { "Move to" } else { "Book" }

  fn confirm() {
    if @is_move {
      await Server.moving.move(@decision.seen)
    } else {
      await Server.closing.close(@decision.seen)
    }
  }

  <dialog.Dialog aria-label="{@question} this time?" on.close={on.choose(none)}>
    <form on.submit={await confirm()}>
      <h2>"{@question} {when.day(@plan.start)}, {when.hours(time.turnout.span)}?"</h2>
      if wording.obstacle(poll, time) is some(obstacle) {
        <p class="alert danger" role="alert">"This can't be booked any more. {obstacle}."</p>
      } else if @refusal is some(refusal) {
        <p class="alert danger" role="alert">{refusal}</p>
      } else {
        <p>
          if poll.booking is some(booking) {
            "This frees {when.start(booking.span.start)}, "
          } else {
            "This closes the poll, "
          }
          "and books {wording.names(poll, @plan.attendees)}. "
          "Clashing answers in other polls are suspended, unless you cancel the meeting."
        </p>
        if not @left_out.is_empty() {
          <p>"It goes ahead without {wording.names(poll, @left_out)}."</p>
        }
      }
      <Warnings warnings={@plan.warnings}/>
      if not @plan.warnings.is_empty() and harmless is some(other) {
        <p>
          <button type="button" class="link" on.click={on.choose(other.plan.start)}>
            "Switch to {when.start(other.plan.start)}"
          </button>
          " to avoid that ({wording.tally(other)})."
        </p>
      }
      <footer>
        <button class="primary" disabled={time.verdict != :agreed or @refusal is not none}>
          if @plan.warnings.is_empty() { "{@verb} it" } else { "{@verb} it anyway" }
        </button>
        <button type="button" autofocus on.click={on.choose(none)}>"Not yet"</button>
      </footer>
    </form>
  </dialog.Dialog>
}
