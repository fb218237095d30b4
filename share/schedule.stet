// The words that the server and the page both use for times and answers.

pub const max_times = 30
pub const max_guests = 50
pub const max_minutes = 12 * 60

// How long a meeting lasts.
pub type Minutes = Int where 5 <= it <= max_minutes, "A meeting lasts from 5 minutes to 12 hours."

pub type Answer = yes | if_necessary | no

pub data Span { start: Moment, end: Moment }

pub fn Span.new(start: Moment, minutes: Minutes) -> Span {
  Span { start, end: start + minutes * 1m }
}

// Back-to-back meetings don't overlap.
pub fn Span.overlaps(self, other: Span) -> Bool {
  // The rules and the code both call this, so only this claim would notice a mistake in it.
  claim if @start < @end and other.start < other.end {
    result == (any at: Moment { @start <= at < @end and other.start <= at < other.end })
  }

  @start < other.end and other.start < @end
}
