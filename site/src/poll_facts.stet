// What several screens need to know of a poll's page.
import ../../src/poll_page { PollPage }

// Whether the reader organizes it.
pub fn is_organizer(poll: PollPage) -> Bool { poll.organizer_id == poll.my_id }
