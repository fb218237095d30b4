// What the organizer can do to a poll as a whole.
import calls
import icons { Icon }
import router
import widgets/dialog
import widgets/toasts
import ../../src/canceling { Stage }

pub view OrganizerButtons(stage: Stage, is_over: Bool) {
  live decision = calls.deciding_on(stage)

  fn cancel(noun: Str, detail: Str) {
    is_sure = await dialog.confirm(
      "Cancel this {noun}?",
      detail: detail,
      accept: "Yes, cancel it",
      decline: "Keep it",
      is_destructive: true,
    )
    if is_sure { await Server.canceling.cancel(@decision.seen) }
  }

  <a class="button" href="/polls/{stage.poll_id}/edit"><Icon name={icons.pencil}/>"Edit"</a>
  if is_over { return }
  match stage.status {
    :open => {
      <button
        class="ghost"
        on.click={await cancel("poll", "Nobody can answer it unless you reopen it.")}
      >
        "Cancel poll"
      </button>
    }
    :closed => {
      <button
        on.click={
          await cancel(
            "meeting",
            "This frees its time, and restores the answers that only it has suspended.",
          )
        }
      >
        "Cancel meeting"
      </button>
    }
    :canceled => {
      <button class="primary" on.click={await Server.canceling.reopen(stage.poll_id)}>
        "Reopen poll"
      </button>
      <button class="ghost" on.click={delete(stage.poll_id)}>"Delete"</button>
    }
  }
}

// This is outside the view, which goes as soon as its poll does.
action delete(id: Text) {
  skip if running

  is_sure = await dialog.confirm(
    "Delete this poll?",
    detail: "It goes for everyone, and can't be brought back.",
    accept: "Yes, delete it",
    decline: "Keep it",
    is_destructive: true,
  )
  if not is_sure { return }
  await Server.canceling.delete(id)
  router.replace("/")
  toasts.show("The poll has been deleted.")
}
