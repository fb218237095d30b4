// When two names count as the same, for the server and for the page.
import unicode

// Names read the same if they differ only in capitals, spacing, width or characters that don't
// show. Letters that just look alike, such as a Latin and a Cyrillic A, still count as different.
pub fn reading_of(name: Str) -> Text {
  shown = unicode.split_where(name, unicode.is_default_ignorable).join("")
  unicode.name_key(unicode.words(unicode.nfkc(shown)).join(" "))
}
