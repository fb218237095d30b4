// Cancels an open poll or its meeting, after asking.
import calls
import widgets/dialog
import ../../src/canceling
import ../../src/poll_page { PollPage }
import ./poll_facts { is_organizer }

pub view CancelButton(poll: PollPage) {
  live decision = calls.deciding_on(poll.stage)

  fn cancel(noun: Str, detail: Str) {
    is_sure = await dialog.confirm(
      "Cancel this {noun}?",
      detail: detail,
      accept: "Yes, cancel it",
      decline: "Keep it",
      is_destructive: true,
    )
    if is_sure { await Server.canceling.cancel(@decision.seen) }
  }

  if poll.stage.status == :open {
    reopening = if is_organizer(poll) {
      "you reopen it"
    } else {
      "its organizer comes back and reopens it"
    }
    <button
      class.ghost={is_organizer(poll)}
      on.click={await cancel("poll", "Nobody can answer it unless {reopening}.")}
    >
      "Cancel poll"
    </button>
  } else {
    <button
      on.click={
        await cancel(
          "meeting",
          "This frees its time, and restores the answers that only it has suspended.",
        )
      }
    >
      "Cancel meeting"
    </button>
  }
}
