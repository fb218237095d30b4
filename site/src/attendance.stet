// Whether the reader is in a meeting, and how they can change that.
import calls
import widgets/dialog
import ../../share/refusals
import ../../src/attending
import ../../src/poll_page { Booking, PollPage }

pub view Attendance(poll: PollPage, booking: Booking) {
  if booking.attendees.has(poll.my_id) {
    <Booked poll={poll} booking={booking}/>
  } else {
    <p class="alert">"This was booked without you, so your other answers aren't affected."</p>
  }
}

view Booked(poll: PollPage, booking: Booking) {
  live decision = calls.deciding_on(poll.stage)
  live is_required = poll.guests.any(it => it.id == poll.my_id and it.is_required)

  fn drop_out() {
    is_sure = await dialog.confirm(
      "Drop out of this meeting?",
      detail: "Your answer becomes no, and you're free at its time.",
      accept: "Yes, drop out",
      decline: "Stay in it",
      is_destructive: true,
    )
    if is_sure { await Server.attending.drop_out(@decision.seen) }
  }

  <div class="attendance row alert success">
    <p>
      "You're booked. Any answers of yours that clash with this are suspended."
      if @is_required and not booking.has_begun {
        " {refusals.cannot_drop_out(is_organizer: poll.organizer_id == poll.my_id)}"
      }
    </p>
    if not @is_required and not booking.has_begun {
      <button on.click={await drop_out()}>"Drop out"</button>
    }
  </div>
}
