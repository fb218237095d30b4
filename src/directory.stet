// Finding people to invite. Everyone who is signed in can see names, but not email addresses.
import text_search
import server/backend { User }
import ../share/reading { reading_of }
import ./account
import ./state { database }

pub data Contact { key id: Text, name: Text }

// This is more than a poll can have, so some are left once its guests have been taken out.
const most_matches = 60

export query search(user: User, typed: Text) -> List<Contact> {
  short = PartOfName.of(typed) else return []
  others = database.members().list().items.filter(it => not it.disabled and it.id != user.id)
  contacts = others.map(it => Contact { id: it.id, name: account.name_of(database.state(), it.id) })
  matches(contacts, short)
}

// It's compared with every member's name, so it has to be short. No UserName is longer.
type PartOfName = Text where it.char_count() <= 100

// Enter picks the first, so that's whoever has just this name.
fn matches(contacts: [Contact], typed: PartOfName) -> List<Contact> {
  wanted = reading_of(typed)
  var found = contacts.filter(it => text_search.contains(reading_of(it.name), wanted))
  found.sort_by(it => (reading_of(it.name) != wanted, text_search.fold(it.name)))
  found.truncate(most_matches)
  found
}
