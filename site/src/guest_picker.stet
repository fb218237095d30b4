// Choosing who is invited, and who is required. Only a poll's organizer is shown this.
import avatar { Avatar }
import icons { Icon }
import ../../src/poll_page { ShownGuest }
import ./disabled_mark { DisabledMark }
import ./name_field { NameField }

pub view GuestPicker(
  my_name: Str,
  is_organizer_required: Bool,
  invitees: [ShownGuest],   // the guests other than the organizer
  is_booked: Bool = false,  // whether the poll has a meeting
  edit typed: Text,         // what's in the field, and hasn't been invited yet
  on.require_organizer: Bool,
  on.add: ShownGuest,
  on.change: ShownGuest,
  on.remove: ShownGuest,
) {
  <hgroup>
    <h2>"Who"</h2>
    if is_booked {
      <p>"New guests are optional, and can join. Only someone who is booked can be required."</p>
    } else {
      <p>"A time can be booked once everyone who is required has accepted it."</p>
    }
  </hgroup>
  <NameField
    my_name={my_name}
    invitees={invitees}
    typed={edit @typed}
    on.invite={await on.add(ShownGuest {
      id: value.id,
      name: value.name,
      is_required: not is_booked,
    })}
  />
  <ul class="guests">
    <GuestRow
      name={my_name}
      is_required={is_organizer_required}
      is_organizer
      on.require={on.require_organizer(value)}
    />
    for guest in invitees {
      <GuestRow
        name={guest.name}
        is_required={guest.is_required}
        is_disabled={guest.is_disabled}
        on.require={on.change(ShownGuest { ..guest, is_required: value })}
        on.remove={await on.remove(guest)}
      />
    }
  </ul>
}

view GuestRow(
  name: Str,
  is_required: Bool,
  is_organizer: Bool = false,
  is_disabled: Bool = false,
  on.require: Bool,
  on.remove,
) {
  <li>
    <Avatar name={name} class="wide-only"/>
    <span class="name">
      {name} if is_organizer { <span class="muted">" (you)"</span> }
      <DisabledMark is_disabled={is_disabled}/>
    </span>
    <div class="segmented" role="group" aria-label="Is {name} needed?">
      for choice in [true, false] {
        word = if choice { "Required" } else { "Optional" }
        <button
          type="button"
          aria-label="{word}: {name}"
          aria-pressed={is_required == choice}
          on.click={on.require(choice)}
        >
          {word}
        </button>
      }
    </div>
    <button
      type="button"
      class="ghost icon"
      aria-label="Remove {name}"
      disabled={is_organizer}
      on.click={await on.remove()}
    >
      <Icon name={icons.x}/>
    </button>
  </li>
}
