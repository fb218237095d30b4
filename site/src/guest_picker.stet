// Choosing who is invited, and who is required.
import avatar { Avatar }
import icons { Icon }
import widgets/combobox
import ../../src/directory
import ../../src/poll_page { ShownGuest }
import ./disabled_mark { DisabledMark }

pub view GuestPicker(
  guests: [ShownGuest],
  organizer_id: Str,
  is_booked: Bool = false,  // whether the poll has a meeting
  on.add: ShownGuest,
  on.change: ShownGuest,
  on.remove: ShownGuest,
) {
  var typed = ""
  live matches = Server.directory.search(@typed)
  live offered = (@matches else []).filter(contact => not guests.any(it => it.id == contact.id))

  <hgroup>
    <h2>"Who"</h2>
    if is_booked {
      <p>"New guests are optional, and can join. Only someone who is booked can be required."</p>
    } else {
      <p>"A time can be booked once everyone who is required has accepted it."</p>
    }
  </hgroup>

  // Enter mustn't send the whole poll when a name has no match.
  <div on.keydown.enter.prevent={}>
    <combobox.Combobox
      aria-label="Invite someone"
      placeholder="Invite someone by name"
      mode={:auto_highlight}
      text={@typed}
      options={@offered}
      no_options={
        if @matches is none { "" } else { "Nobody else has that name. They have to join first." }
      }
      on.input={@typed = value}
      on.pick={
        @typed = ""
        on.add(ShownGuest { id: value.id, name: value.name, is_required: not is_booked })
      }
    >
      view row(contact) { {contact.name} }
    </combobox.Combobox>
  </div>
  <ul class="guests">
    for guest in guests {
      <li>
        <Avatar name={guest.name} class="wide-only"/>
        <span class="name">
          {guest.name} if guest.id == organizer_id { <span class="muted">" (you)"</span> }
          <DisabledMark is_disabled={guest.is_disabled}/>
        </span>
        <div class="segmented" role="group" aria-label="Is {guest.name} needed?">
          for is_required in [true, false] {
            word = if is_required { "Required" } else { "Optional" }
            <button
              type="button"
              aria-label="{word}: {guest.name}"
              aria-pressed={guest.is_required == is_required}
              on.click={on.change(ShownGuest { ..guest, is_required })}
            >
              {word}
            </button>
          }
        </div>
        <button
          type="button"
          class="ghost icon"
          aria-label="Remove {guest.name}"
          disabled={guest.id == organizer_id}
          on.click={await on.remove(guest)}
        >
          <Icon name={icons.x}/>
        </button>
      </li>
    }
  </ul>
}
