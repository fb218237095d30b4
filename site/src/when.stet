// Days and times, in the reader's own language and time zone.
import locale
import time
import ../../share/schedule { Span }

var this_year = year_of(Clock.now())

fn year_of(at: Moment) -> Int { (locale.local_date(at) else time.date(at)).year }

// As in "Tue, Mar 2", or in another year "Thu, Mar 2, 2028".
pub fn day(at: Moment) -> Text {
  date = locale.moment_date(at, if year_of(at) == @this_year { :month_and_day } else { :medium })
  "{locale.moment_date(at, :short_weekday)}, {date}"
}

// As in "2:00 PM – 3:00 PM".
pub fn hours(span: Span) -> Text {
  "{locale.moment_time(span.start)} – {locale.moment_time(span.end)}"
}

// As in "Tue, Mar 2 at 2:00 PM".
pub fn start(at: Moment) -> Text { "{day(at)} at {locale.moment_time(at)}" }

// As in "1 hour 30 minutes".
pub fn length(minutes: Int) -> Text {
  var parts = List<Text>()
  if minutes >= 60 { parts.push((minutes / 60).with_noun("hour", "hours")) }
  if minutes % 60 > 0 { parts.push((minutes % 60).with_noun("minute", "minutes")) }
  parts.join(" ")
}

expect [45, 60, 150].map(it => length(it)) == ["45 minutes", "1 hour", "2 hours 30 minutes"]

pub fn zone_note() -> Text {
  zone = locale.zone_name() else "UTC"
  "Times are in your time zone, {zone.replace("_", " ")}."
}

// A leaf from a tear-off calendar.
pub view DateTile(at: Moment) {
  <span class="date-tile" data-tip={locale.moment_date(at, :full)}>
    <span>"{locale.moment_date(at, :short_weekday)} "</span>
    <b>{locale.moment_date(at, :month_and_day)}</b>
    if year_of(at) != @this_year { <span>" {year_of(at)}"</span> }
  </span>
}
