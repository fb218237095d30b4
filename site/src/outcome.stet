// What became of a poll that's no longer open.
import avatar { Avatar }
import browser
import icons { Icon }
import locale
import ../../src/agenda { Commitment }
import ../../src/poll_page { Booking, PollPage, ShownGuest }
import ./attendance { Attendance }
import ./calendar_file
import ./disabled_mark { DisabledMark }
import ./when { DateTile }

pub view BookedMeeting(poll: PollPage, booking: Booking, commitments: [Commitment]) {
  <section class="card stack" aria-label="The meeting">
    <div class="row">
      <DateTile at={booking.span.start}/>
      <hgroup>
        <h2>{locale.moment_date(booking.span.start, :full)}</h2>
        <p>"{when.hours(booking.span)}. {when.zone_note()}"</p>
      </hgroup>
      <button class="end" on.click={download(poll, booking)}>
        <Icon name={icons.download}/>"Add to my calendar"
      </button>
    </div>
    if booking.is_searching {
      <p class="search alert warning">
        <span>
          <strong>"This meeting still stands. "</strong>
          "The organizer is looking for a new time, but it keeps this one unless they move it."
        </span>
      </p>
    }
    if booking.is_over {
      <p class="alert">"This meeting has taken place."</p>
    } else {
      <Attendance poll={poll} booking={booking} commitments={commitments}/>
    }
    <Guests heading="Coming" guests={poll.guests.filter(it => booking.attendees.has(it.id))}/>
    others = poll.guests.filter(it => not booking.attendees.has(it.id))
    <Guests heading="Not coming" guests={others.filter(it => not booking.awaited.has(it.id))}/>
    <Guests heading="Not answered yet" guests={others.filter(it => booking.awaited.has(it.id))}/>
  </section>
}

fn download(poll: PollPage, booking: Booking) {
  details = poll.details
  meeting = calendar_file.Event {
    id: poll.id,
    span: booking.span,
    subject: details.subject,
    place: details.place,
    note: details.note,
  }

  Files.download(File([calendar_file.write(meeting, Clock.now())], "meeting.ics"))
}

// `start` is its meeting's, if it had one.
pub view Canceled(start: Moment?) {
  <section class="card">
    <div class="empty">
      <Icon name={icons.calendar_x}/>
      <h2>"This has been canceled"</h2>
      if start is some(had) {
        <p>"It was booked for {when.start(had)}. {when.zone_note()}"</p>
      }
      <p>
        "It books nobody, and suspends no answers. If it's reopened, everyone's answers will still be there."
      </p>
    </div>
  </section>
}

view Guests(heading: Str, guests: [ShownGuest]) {
  if guests.is_empty() { return }
  <h3>"{heading} ({guests.size})"</h3>
  <ul class="guests">
    for guest in guests {
      <li>
        <Avatar name={guest.name}/>
        <div>
          <b>{guest.name}</b>
          <small>
            if guest.is_required { "Required" } else { "Optional" }
          </small>
          <DisabledMark is_disabled={guest.is_disabled}/>
        </div>
      </li>
    }
  </ul>
}
