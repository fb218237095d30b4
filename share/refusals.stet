// Refusals that the page gives in advance, in the server's own words.

pub fn would_book_disabled(name: Str) -> Text {
  "{name}'s account is disabled. Remove them from the poll to book this time."
}
