// Telling people's names apart. Guests are picked by name, so if two people shared one, a poll
// could go to the wrong person.
import ../share/reading { reading_of }
import ./state { State }

pub fn is_someone_elses(db: State, user_id: Str, name: Str) -> Bool {
  wanted = reading_of(name)
  for row in db.names.all() {
    if row.key() != user_id and reading_of(row.value()) == wanted { return true }
  }

  false
}
