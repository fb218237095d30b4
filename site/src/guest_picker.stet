// Choosing who is invited, and who is required.
import avatar { Avatar }
import icons { Icon }
import widgets/combobox
import widgets/toasts
import ../../share/reading { reading_of }
import ../../src/directory { Contact }
import ../../src/poll_page { ShownGuest }
import ./disabled_mark { DisabledMark }

pub view GuestPicker(
  guests: [ShownGuest],
  organizer_id: Str,
  is_booked: Bool = false,  // whether the poll has a meeting
  edit typed: Text,         // what's in the field, and hasn't been invited yet
  on.add: ShownGuest,
  on.change: ShownGuest,
  on.remove: ShownGuest,
) {
  live matches = Server.directory.search(@typed)
  live offered = (@matches else []).filter(contact => not guests.any(it => it.id == contact.id))
  live named_guest = guest_named(@typed, guests, @matches else [])

  fn invite(contact: Contact) {
    @typed = ""
    await on.add(ShownGuest { id: contact.id, name: contact.name, is_required: not is_booked })
  }

  // This is for an Enter that the list doesn't take, as when a guest is named or the matches have
  // yet to come. It asks for those itself, so that it can finish even if the screen is left.
  action enter_name(take name: Text) {
    restart if running

    if name.is_blank() { return }
    if @named_guest is some(guest) { return say_already_in(guest) }
    found = @matches else await Server.directory.search(name)
    if guest_named(name, guests, found) is some(guest) { return say_already_in(guest) }
    await invite(found.first_where(it => is_named(it.name, name)) else return)
  }

  <hgroup>
    <h2>"Who"</h2>
    if is_booked {
      <p>"New guests are optional, and can join. Only someone who is booked can be required."</p>
    } else {
      <p>"A time can be booked once everyone who is required has accepted it."</p>
    }
  </hgroup>

  // Enter mustn't send the whole poll.
  <div on.keydown.enter.prevent={enter_name(@typed)}>
    <combobox.Combobox
      aria-label="Invite someone"
      placeholder="Invite someone by name"
      mode={if @named_guest is none { :auto_highlight } else { :suggest }}
      text={@typed}
      options={@offered}
      no_options={
        if @matches is none or @named_guest is not none {
          ""
        } else {
          "Nobody else has that name. They have to join first."
        }
      }
      on.input={
        enter_name.stop()
        @typed = value
      }
      on.pick={
        enter_name.stop()
        await invite(value)
      }
    >
      view row(contact) { {contact.name} }
    </combobox.Combobox>
  </div>
  <ul class="guests">
    for guest in guests {
      <li>
        <Avatar name={guest.name} class="wide-only"/>
        <span class="name">
          {guest.name} if guest.id == organizer_id { <span class="muted">" (you)"</span> }
          <DisabledMark is_disabled={guest.is_disabled}/>
        </span>
        <div class="segmented" role="group" aria-label="Is {guest.name} needed?">
          for is_required in [true, false] {
            word = if is_required { "Required" } else { "Optional" }
            <button
              type="button"
              aria-label="{word}: {guest.name}"
              aria-pressed={guest.is_required == is_required}
              on.click={on.change(ShownGuest { ..guest, is_required })}
            >
              {word}
            </button>
          }
        </div>
        <button
          type="button"
          class="ghost icon"
          aria-label="Remove {guest.name}"
          disabled={guest.id == organizer_id}
          on.click={await on.remove(guest)}
        >
          <Icon name={icons.x}/>
        </button>
      </li>
    }
  </ul>
}

fn is_named(name: Str, typed: Str) -> Bool { reading_of(name) == reading_of(typed) }

// The matches leave out the reader and whoever is disabled, but have any name that has changed
// since its owner was picked.
fn guest_named(typed: Str, guests: [ShownGuest], matches: [Contact]) -> ShownGuest? {
  named_id = matches.first_where(it => is_named(it.name, typed))?.id
  guests.first_where(it => it.id == named_id or is_named(it.name, typed))
}

fn say_already_in(guest: ShownGuest) { toasts.show("{guest.name} is already in the poll.") }
