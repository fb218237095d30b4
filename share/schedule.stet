// The words that the server and the page both use for times and answers.

pub const max_times = 30
pub const max_guests = 50
pub const max_minutes = 12 * 60

// How long a meeting lasts.
pub type Minutes = Int where 5 <= it <= max_minutes, "A meeting lasts from 5 minutes to 12 hours."

pub type Answer = yes | if_necessary | no
