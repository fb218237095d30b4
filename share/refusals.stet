// Refusals that the page gives in advance, in the server's own words.

pub fn would_book_disabled(name: Str) -> Text {
  "{name}'s account is disabled. Remove them from the poll to book this time."
}

pub table cannot_drop_out(is_organizer: Bool) -> Str {
  false => "You're required, so ask the organizer if you need to drop out."
  true  => "You're required, so make yourself optional if you need to drop out."
}
