// One poll.
import icons { Icon }
import ../../src/agenda
import ../../src/poll_page { PollPage }
import ./answer_table { AnswerTable }
import ./best_times { BestTimes }
import ./disabled_mark { DisabledMark }
import ./layout { Shell }
import ./organizer_buttons { OrganizerButtons }
import ./outcome { BookedMeeting, Canceled }
import ./time_list { TimeList }
import ./when
import ./wording

view PollScreen(id: Text) at "/polls/{id}" in Shell {
  live poll = await Server.poll_page.get(id)
  live commitments = await Server.agenda.mine()

  <title>{@poll.details.subject}</title>
  <header>
    <Heading poll={@poll}/>
    if @poll.organizer_id == @poll.my_id {
      <div class="row">
        <OrganizerButtons stage={@poll.stage} is_over={@poll.booking?.is_over == true}/>
      </div>
    }
  </header>
  if @poll.stage.status == :open {
    <div class="with-aside">
      <TimeList poll={@poll} commitments={@commitments}/>
      <BestTimes poll={@poll}/>
    </div>
    <AnswerTable poll={@poll}/>
  }
  if @poll.booking is some(booking) { <BookedMeeting poll={@poll} booking={booking}/> }
  if @poll.stage.status == :canceled { <Canceled/> }
}

view Heading(poll: PollPage) {
  <div class="heading">
    <h1>{poll.details.subject}</h1>
    <ul class="facts">
      <li>
        <Icon name={icons.user}/>"Organized by {wording.names(poll, [poll.organizer_id])}"
        <DisabledMark
          is_disabled={poll.guests.any(it => it.id == poll.organizer_id and it.is_disabled)}
        />
      </li>
      <li><Icon name={icons.clock}/>{when.length(poll.minutes)}</li>
      if not poll.details.place.is_blank() {
        <li><Icon name={icons.map_pin}/>{poll.details.place}</li>
      }
    </ul>
    if not poll.details.note.is_blank() { <p class="note">{poll.details.note}</p> }
  </div>
}
