// One poll.
import icons { Icon }
import ../../src/agenda
import ../../src/poll_page { PollPage }
import ./answer_table { AnswerTable }
import ./best_times { BestTimes }
import ./cancel_button { CancelButton }
import ./disabled_mark { DisabledMark }
import ./layout { Shell }
import ./organizer_buttons { OrganizerButtons }
import ./outcome { BookedMeeting, Canceled }
import ./poll_facts { is_organizer }
import ./time_list { TimeList }
import ./when
import ./wording

view PollScreen(id: Text) at "/polls/{id}" in Shell {
  live poll = await Server.poll_page.get(id)
  live commitments = await Server.agenda.mine()

  <title>{@poll.details.subject}</title>
  <header>
    <Heading poll={@poll}/>
    if is_organizer(@poll) {
      <div class="row">
        <OrganizerButtons poll={@poll}/>
      </div>
    }
  </header>
  if @poll.may_cancel and not is_organizer(@poll) { <OfferToCancel poll={@poll}/> }
  if @poll.booking is some(booking) {
    <BookedMeeting poll={@poll} booking={booking} commitments={@commitments}/>
  }
  if @poll.booking?.is_searching == true and @poll.times.is_empty() {
    <NoOtherTimes poll={@poll}/>
  } else if not @poll.times.is_empty() {
    <div class="with-aside">
      <TimeList poll={@poll} commitments={@commitments}/>
      <BestTimes key={@poll.stage.status} poll={@poll}/>
    </div>
    <AnswerTable poll={@poll}/>
  }
  if @poll.stage.status == :canceled { <Canceled start={@poll.canceled_start}/> }
}

view Heading(poll: PollPage) {
  <div class="heading">
    <h1>{poll.details.subject}</h1>
    <ul class="facts">
      <li>
        <Icon name={icons.user}/>"Organized by {wording.names(poll, [poll.organizer_id])}"
        <DisabledMark
          is_disabled={poll.guests.any(it => it.id == poll.organizer_id and it.is_disabled)}
        />
      </li>
      <li><Icon name={icons.clock}/>{when.length(poll.minutes)}</li>
      if not poll.details.place.is_blank() {
        <li><Icon name={icons.map_pin}/>{poll.details.place}</li>
      }
    </ul>
    if not poll.details.note.is_blank() { <p class="note">{poll.details.note}</p> }
  </div>
}

view OfferToCancel(poll: PollPage) {
  <div class="offer row alert warning">
    <p>
      "{wording.names(poll, [poll.organizer_id])} organized this, and their account is disabled. "
      if poll.stage.status == :open {
        "So any guest can cancel the poll."
      } else {
        "So anyone who is booked can cancel the meeting."
      }
    </p>
    <CancelButton poll={poll}/>
  </div>
}

view NoOtherTimes(poll: PollPage) {
  <div class="empty card">
    <Icon name={icons.calendar_plus}/>
    <h2>"No other time has been proposed yet"</h2>
    if is_organizer(poll) {
      <a class="button primary" href="/polls/{poll.id}/edit">"Propose times"</a>
    }
  </div>
}
