// Changing a poll's details, guests and times.
import editing { Draft }
import widgets/dialog
import widgets/toasts
import ../../src/agenda
import ../../src/agenda { Commitment }
import ../../src/organizing
import ../../src/poll_page { PollPage, ShownGuest }
import ../../src/polls { Invitee }
import ./details_fields { DetailsFields }
import ./guest_picker { GuestPicker }
import ./layout { Shell }
import ./poll_facts { is_organizer }
import ./time_picker { TimePicker }
import ./when

view EditPollScreen(id: Text) at "/polls/{id}/edit" in Shell {
  live poll = await Server.poll_page.get(id)
  live commitments = await Server.agenda.mine()
  live is_asking = @poll.stage.status.is_asking(@poll.booking?.is_searching == true)
  live is_upcoming = @poll.booking?.has_begun == false

  <title>"Edit {@poll.details.subject}"</title>
  <header>
    <hgroup>
      <h1>"Edit {@poll.details.subject}"</h1>
      <p>
        if @is_asking {
          "Guests and times are saved as you change them."
        } else if @is_upcoming {
          "Guests are saved as you change them. To add times, choose “Find a new time” on the poll."
        } else {
          "Guests and times can't be changed once a poll is canceled or its meeting has begun."
        }
      </p>
    </hgroup>
    <a class="button" href="/polls/{id}">"Back to the poll"</a>
  </header>
  if not is_organizer(@poll) {
    <p class="alert">"Only the poll's organizer can edit it."</p>
    return
  }
  <div class="whole-page">
    <div class="halves">
      <DetailsEditor poll={@poll}/>
      if @is_asking or @is_upcoming { <GuestEditor poll={@poll}/> }
    </div>
    if @is_asking {
      <TimeEditor
        poll={@poll}
        commitments={@commitments.filter(it => it.poll_id != id or it.hold == :booked)}
      />
    }
  </div>
}

view DetailsEditor(poll: PollPage) {
  var draft = Draft.of(poll.details)

  <form
    class="card stack"
    edits={edit @draft}
    key={poll.id}
    on.submit={
      await Server.organizing.update_details(poll.id, form)
      toasts.show("The details have been saved.", kind: :success)
    }
  >
    <DetailsFields details={edit @draft}/>
    <div><button class="primary">"Save details"</button></div>
  </form>
}

view GuestEditor(poll: PollPage) {
  var typed = ""

  me = poll.guests.first_where(it => it.id == poll.my_id) else return

  <div class="card stack">
    <GuestPicker
      my_name={me.name}
      is_organizer_required={me.is_required}
      invitees={poll.guests.filter(it => it.id != me.id)}
      is_booked={poll.booking is not none}
      typed={edit @typed}
      on.require_organizer={Server.organizing.set_required(poll.id, Invitee {
        user_id: me.id,
        is_required: value,
      })}
      on.add={Server.organizing.invite(poll.id, as_invitee(value))}
      on.change={Server.organizing.set_required(poll.id, as_invitee(value))}
      on.remove={
        detail = if poll.booking?.attendees.has(value.id) == true {
          "They'll no longer be booked or see the poll, and their answers go too."
        } else {
          "Their answers go too, and they'll no longer see the poll."
        }
        if await confirm_removal(value.name, detail) {
          await Server.organizing.remove_guest(poll.id, value.id)
        }
      }
    />
  </div>
}

view TimeEditor(poll: PollPage, commitments: [Commitment]) {
  var typed: Moment? = none

  fn remove(start: Moment) {
    replies = poll.times.filter(it => it.plan.start == start).flat_map(it => it.turnout.replies)
    is_answered = replies.any(it => it.person_id != poll.my_id and it.answer is not none)
    if is_answered
        and not await confirm_removal(when.start(start), "People's answers for it go too.") {
      return
    }

    await Server.organizing.remove_time(poll.id, start)
  }

  <div class="card stack">
    <TimePicker
      starts={poll.times.map(it => it.plan.start)}
      minutes={poll.minutes}
      commitments={commitments}
      typed={edit @typed}
      on.add={await Server.organizing.add_time(poll.id, value)}
      on.remove={await remove(value)}
    />
  </div>
}

fn as_invitee(guest: ShownGuest) -> Invitee {
  Invitee { user_id: guest.id, is_required: guest.is_required }
}

fn confirm_removal(name: Str, detail: Str) -> Bool {
  await dialog.confirm("Remove {name}?", detail: detail, accept: "Remove", is_destructive: true)
}
