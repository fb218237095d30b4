// What the organizer can do to a poll as a whole.
import calls
import icons { Icon }
import router
import widgets/dialog
import widgets/toasts
import ../../src/canceling
import ../../src/moving
import ../../src/poll_page { PollPage }
import ./cancel_button { CancelButton }

pub view OrganizerButtons(poll: PollPage) {
  <a class="button" href="/polls/{poll.id}/edit"><Icon name={icons.pencil}/>"Edit"</a>
  if poll.booking is some(booking) and not booking.has_begun {
    <SearchButton poll={poll} is_searching={booking.is_searching}/>
  }
  if poll.may_cancel { <CancelButton poll={poll}/> }
  if poll.stage.status == :canceled {
    <button class="primary" on.click={await Server.canceling.reopen(poll.id)}>"Reopen poll"</button>
    <button class="ghost" on.click={delete(poll.id)}>"Delete"</button>
  }
}

view SearchButton(poll: PollPage, is_searching: Bool) {
  live decision = calls.deciding_on(poll.stage)

  fn start() {
    is_sure = await dialog.confirm(
      "Look for a new time?",
      detail: "Your guests are mailed. The meeting stands until you move it.",
      accept: "Start looking",
      decline: "Not yet",
    )
    if is_sure { await Server.moving.start_search(poll.id) }
  }

  if is_searching {
    <button on.click={await Server.moving.keep_time(@decision.seen)}>"Keep the booked time"</button>
  } else {
    <button on.click={await start()}>"Find a new time"</button>
  }
}

// This is outside the view, which goes as soon as its poll does.
action delete(id: Text) {
  skip if running

  is_sure = await dialog.confirm(
    "Delete this poll?",
    detail: "It goes for everyone, and can't be brought back.",
    accept: "Yes, delete it",
    decline: "Keep it",
    is_destructive: true,
  )
  if not is_sure { return }
  await Server.canceling.delete(id)
  router.replace("/")
  toasts.show("The poll has been deleted.")
}
