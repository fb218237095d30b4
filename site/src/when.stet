// Days and times, in the reader's own language and time zone.
import locale
import ../../share/schedule { Span }

// As in "Tue, Mar 2".
pub fn day(at: Moment) -> Text {
  "{locale.moment_date(at, :short_weekday)}, {locale.moment_date(at, :month_and_day)}"
}

// As in "2:00 PM – 3:00 PM".
pub fn hours(span: Span) -> Text {
  "{locale.moment_time(span.start)} – {locale.moment_time(span.end)}"
}

// As in "Tue, Mar 2 at 2:00 PM".
pub fn start(at: Moment) -> Text { "{day(at)} at {locale.moment_time(at)}" }

// A leaf from a tear-off calendar.
pub view DateTile(at: Moment) {
  <span class="date-tile" title={locale.moment_date(at, :full)}>
    <span>"{locale.moment_date(at, :short_weekday)} "</span>
    <b>{locale.moment_date(at, :month_and_day)}</b>
  </span>
}
