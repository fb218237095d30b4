// What became of a poll that's no longer open.
import avatar { Avatar }
import locale
import ../../src/poll_page { Booking, PollPage, ShownGuest }
import ./when { DateTile }

pub view BookedMeeting(poll: PollPage, booking: Booking) {
  <section class="card stack" aria-label="The meeting">
    <div class="row">
      <DateTile at={booking.span.start}/>
      <hgroup>
        <h2>{locale.moment_date(booking.span.start, :full)}</h2>
        <p>"{when.hours(booking.span)}. {when.zone_note()}"</p>
      </hgroup>
    </div>
    if booking.attendees.has(poll.my_id) {
      <p class="alert success">"You're booked. Any answers of yours that clash with this are suspended."</p>
    } else {
      <p class="alert">"This was booked without you, so your other answers aren't affected."</p>
    }
    <Guests heading="Coming" guests={poll.guests.filter(it => booking.attendees.has(it.id))}/>
    <Guests heading="Not coming" guests={poll.guests.filter(it => not booking.attendees.has(it.id))}/>
  </section>
}

view Guests(heading: Str, guests: [ShownGuest]) {
  if guests.is_empty() { return }
  <h3>"{heading} ({guests.size})"</h3>
  <ul class="guests">
    for guest in guests {
      <li>
        <Avatar name={guest.name}/>
        <div><b>{guest.name}</b><small>if guest.is_required { "Required" } else { "Optional" }</small></div>
      </li>
    }
  </ul>
}
