// Telling people's names apart. Guests are picked by name, so if two people shared one, a poll
// could go to the wrong person.
import unicode
import ./state { State }

// Names read the same if they differ only in capitals, spacing, width or characters that don't
// show. Letters that just look alike, such as a Latin and a Cyrillic A, still count as different.
pub fn reading_of(name: Str) -> Text {
  shown = unicode.split_where(name, unicode.is_default_ignorable).join("")
  unicode.name_key(unicode.words(unicode.nfkc(shown)).join(" "))
}

pub fn is_someone_elses(db: State, user_id: Str, name: Str) -> Bool {
  wanted = reading_of(name)
  for row in db.names.all() {
    if row.key() != user_id and reading_of(row.value()) == wanted { return true }
  }

  false
}
