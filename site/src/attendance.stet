// Whether the reader is in a meeting, and how they can change that.
import calls
import widgets/dialog
import ../../share/refusals
import ../../src/agenda { Commitment }
import ../../src/attending
import ../../src/decisions { Plan }
import ../../src/poll_page { Booking, PollPage }
import ./poll_facts { is_organizer }
import ./warnings { Warnings }
import ./when
import ./wording

pub view Attendance(poll: PollPage, booking: Booking, commitments: [Commitment]) {
  if booking.attendees.has(poll.my_id) {
    <Booked poll={poll} booking={booking}/>
  } else {
    <LeftOut poll={poll} booking={booking} commitments={commitments}/>
  }
}

view Booked(poll: PollPage, booking: Booking) {
  live decision = calls.deciding_on(poll.stage)
  live is_required = poll.guests.any(it => it.id == poll.my_id and it.is_required)

  fn drop_out() {
    is_sure = await dialog.confirm(
      "Drop out of this meeting?",
      detail: "Your answer becomes no, and you're free at its time.",
      accept: "Yes, drop out",
      decline: "Stay in it",
      is_destructive: true,
    )
    if is_sure { await Server.attending.drop_out(@decision.seen) }
  }

  <div class="attendance row alert success">
    <p>
      "You're booked. Any answers of yours that clash with this are suspended."
      if @is_required and not booking.has_begun {
        " {refusals.cannot_drop_out(is_organizer(poll))}"
      }
    </p>
    if not @is_required and not booking.has_begun {
      <button on.click={await drop_out()}>"Drop out"</button>
    }
  </div>
}

view LeftOut(poll: PollPage, booking: Booking, commitments: [Commitment]) {
  var is_joining = false
  live decision = calls.deciding_on(poll.stage)
  live clash = wording.subjects(commitments.filter(it => {
    it.hold == :booked and it.poll_id != poll.id and it.span.overlaps(booking.span)
  }))

  live refusal = @clash.map(it => "You can't join while you're booked for {it}.")

  <div class="attendance row alert">
    <p>
      "This was booked without you, so your other answers aren't affected."
      if poll.joining is not none and @refusal is some(refusal) {
        " {refusal}"
      } else if booking.awaits_me {
        " Can you come?"
      }
    </p>
    if poll.joining is not none and @refusal is none {
      <button class.primary={booking.awaits_me} on.click={@is_joining = true}>"Join"</button>
    }
    if booking.awaits_me {
      <button on.click={await Server.attending.decline(@decision.seen)}>"Decline"</button>
    }
  </div>
  if @is_joining and poll.joining is some(plan) {
    <JoiningDialog plan={plan} booking={booking} refusal={@refusal} on.close={@is_joining = false}/>
  }
}

view JoiningDialog(plan: Plan, booking: Booking, refusal: Text?, on.close) {
  live decision = calls.deciding_on(plan)

  <dialog.Dialog aria-label="Join this meeting?" on.close={on.close()}>
    <form on.submit={await Server.attending.join(@decision.seen)}>
      <h2>"Join on {when.day(plan.start)}, {when.hours(booking.span)}?"</h2>
      if refusal is some(reason) {
        <p class="alert danger" role="alert">{reason}</p>
      } else {
        <p>"This makes your answer yes, and suspends your clashing answers in other polls."</p>
        <Warnings warnings={plan.warnings}/>
      }
      <footer>
        <button class="primary" disabled={refusal is not none}>
          if plan.warnings.is_empty() { "Join it" } else { "Join it anyway" }
        </button>
        <button type="button" autofocus on.click={on.close()}>"Not yet"</button>
      </footer>
    </form>
  </dialog.Dialog>
}
