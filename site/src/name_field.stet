// The field where someone types the name of a person to invite.
//
// Whom Enter invites depends on what the text means:
// - A guest's whole name invites nobody, and says why.
// - Another member's whole name invites them, however late the matches come.
// - Part of a name invites the option that's highlighted, if the list is open.
// An option that has been chosen by a click or the arrow keys is invited whatever the text.
import widgets/combobox
import widgets/toasts
import ../../share/reading { reading_of }
import ../../src/directory { Contact }
import ../../src/poll_page { ShownGuest }

type Meaning = guest(name: Text) | member(Contact) | part_of_name

// The matches leave out the reader and whoever is disabled, but have any name that has changed
// since its owner was picked.
fn meaning_of(typed: Str, my_name: Str, invitees: [ShownGuest], matches: [Contact]) -> Meaning {
  if is_named(my_name, typed) { return :guest(my_name) }
  named = matches.first_where(it => is_named(it.name, typed))
  if invitees.first_where(it => it.id == named?.id or is_named(it.name, typed)) is some(guest) {
    return :guest(guest.name)
  }

  if named is some(contact) { :member(contact) } else { :part_of_name }
}

fn is_named(name: Str, typed: Str) -> Bool { reading_of(name) == reading_of(typed) }

pub view NameField(
  my_name: Str,
  invitees: [ShownGuest],
  edit typed: Text,  // what's in the field, and hasn't been invited yet
  on.invite: Contact,
) {
  live matches = Server.directory.search(@typed)
  live offered = (@matches else []).filter(contact => not invitees.any(it => it.id == contact.id))
  live is_guests_name = meaning_of(@typed, my_name, invitees, @matches else []) is :guest(_)

  fn invite(contact: Contact) {
    @typed = ""
    await on.invite(contact)
  }

  // This asks for the matches itself if they have yet to come, so that it can finish even if the
  // screen is left.
  action enter_without_highlight(take name: Text) {
    restart if running

    if name.is_blank() { return }
    found = if @is_guests_name {
      @matches else []
    } else {
      @matches else await Server.directory.search(name)
    }

    match meaning_of(name, my_name, invitees, found) {
      :guest(guest_name) => toasts.show("{guest_name} is already in the poll.")
      :member(contact) => await invite(contact)
      :part_of_name => {}
    }
  }

  // The list takes Enter just when it highlights an option, and then calls `on.pick`. It highlights
  // the first by itself unless the text is a guest's name, and a whole name is always the first
  // match. Any other Enter comes to this element, and mustn't send the whole poll.
  <div on.keydown.enter.prevent={enter_without_highlight(@typed)}>
    <combobox.Combobox
      aria-label="Invite someone"
      placeholder="Invite someone by name"
      mode={if @is_guests_name { :suggest } else { :auto_highlight }}
      text={@typed}
      options={@offered}
      no_options={
        if @matches is none or @is_guests_name {
          ""
        } else {
          "Nobody else has that name. They have to join first."
        }
      }
      on.input={
        enter_without_highlight.stop()
        @typed = value
      }
      on.pick={
        enter_without_highlight.stop()
        await invite(value)
      }
    >
      view row(contact) { {contact.name} }
    </combobox.Combobox>
  </div>
}
