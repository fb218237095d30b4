// Starting a poll.
import calls
import editing { Draft }
import router
import widgets/toasts
import ../../share/schedule { Minutes }
import ../../src/account
import ../../src/agenda
import ../../src/poll_page { ShownGuest }
import ../../src/polls { Invitee, Proposal }
import ../../src/topic { Details }
import ./details_fields { DetailsFields }
import ./guest_picker { GuestPicker }
import ./layout { Shell }
import ./time_picker { TimePicker }
import ./when

const lengths: List<Minutes> = [15, 30, 45, 60, 90, 120, 180, 240, 360, 480, 720]

view NewPollScreen() at "/new" in Shell {
  live my_name = await Server.account.my_name()
  live commitments = await Server.agenda.mine()
  var draft = Draft<Details>.blank()
  var minutes: Minutes = 60
  var is_organizer_required = true
  var invitees: List<ShownGuest> = []
  var starts: List<Moment> = []
  var typed_name = ""
  var typed_time: Moment? = none

  // A reload brings back what was typed, but not what was picked.
  task guard_choices {
    run while not @invitees.is_empty() or not @starts.is_empty()

    await router.ask_before_leaving("Leave without sending this poll?")
  }

  fn propose(start: Moment) {
    if start <= Clock.now() {
      return toasts.show("That time has already passed.", kind: :error)
    }

    if not @starts.has(start) { @starts.push(start) }
  }

  fn send(details: Details) {
    if not @typed_name.is_blank() {
      fail calls.invalid(
        "Invite the person whose name you've typed under “Who”, or clear that field."
      )
    }

    if @typed_time is not none {
      fail calls.invalid("Add the time that you've typed, or clear it.")
    }

    proposal = Proposal {
      details,
      minutes: @minutes,
      starts: @starts,
      is_organizer_required: @is_organizer_required,
      invitees: @invitees.map(it => Invitee { user_id: it.id, is_required: it.is_required }),
    }

    id = await Server.polls.create(proposal)
    router.replace("/polls/{id}")
  }

  <title>"New poll"</title>
  <header><h1>"New poll"</h1></header>
  <form class="whole-page" edits={edit @draft} key={1} on.submit={await send(form)}>
    <div class="halves">
      <div class="card stack">
        <DetailsFields details={edit @draft}/>
        <label>
          "Length"
          <select value={edit @minutes}>
            for length in lengths { <option value="{length}">{when.length(length)}</option> }
          </select>
        </label>
      </div>
      <div class="card stack">
        <GuestPicker
          my_name={@my_name}
          is_organizer_required={@is_organizer_required}
          invitees={@invitees}
          typed={edit @typed_name}
          on.require_organizer={@is_organizer_required = value}
          on.add={@invitees.push(value)}
          on.change={@invitees = @invitees.map(it => if it.id == value.id { value } else { it })}
          on.remove={@invitees.retain(it => it.id != value.id)}
        />
      </div>
    </div>
    <div class="card stack">
      <TimePicker
        starts={@starts}
        minutes={@minutes}
        commitments={@commitments}
        typed={edit @typed_time}
        on.add={propose(value)}
        on.remove={@starts.retain(it => it != value)}
      />
    </div>
    <div class="row">
      <button class="primary">"Send poll"</button>
      <span class="muted">
        "If you're required, each time that you propose counts as your yes."
      </span>
    </div>
  </form>
}
