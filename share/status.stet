// Where a poll stands, for the server and for the page.

pub type Status = open | closed | canceled

// Whether it takes times and answers: it's open, or its meeting is searching for a new time.
pub fn Status.is_asking(self, is_searching: Bool) -> Bool {
  self == :open or (self == :closed and is_searching)
}
