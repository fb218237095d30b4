// A week at a time, with a column for each day.
import icons { Icon }
import locale
import time
import ../../share/schedule { Span }
import ../../src/agenda { Commitment, Hold }
import ./day_layout { Block }
import ./when

// These are widened to fit whatever falls outside them.
const usual_hours = Hours { first: 8, end: 19 }

data Hours { first: Int, end: Int }

fn hours_for(blocks: [Block]) -> Hours {
  var hours = usual_hours
  for block in blocks {
    hours = Hours {
      first: min(hours.first, block.from / 60),
      end: max(hours.end, block.to.ceil_div(60)),
    }
  }

  hours
}

// `block` draws the span at an index, and `slot` draws what's behind the blocks in one half hour.
pub view WeekGrid(spans: [Span], block: view(Size), slot: view(Moment)) {
  var today = locale.local_date(Clock.now()) else time.date(Clock.now())
  var weeks_ahead = 0
  live days =
    List.filled_by(7, i => @today.monday().plus_days(7 * @weeks_ahead + i)).filter_map(it => it)
  live hours = hours_for(@days.flat_map(day => day_layout.blocks_on(day, spans)))

  <div class="row">
    <button
      type="button"
      class="icon"
      aria-label="Previous week"
      disabled={@weeks_ahead == 0}
      on.click={@weeks_ahead -= 1}
    >
      <Icon name={icons.chevron_left}/>
    </button>
    <button type="button" class="icon" aria-label="Next week" on.click={@weeks_ahead += 1}>
      <Icon name={icons.chevron_right}/>
    </button>
    if @days.first() is some(monday) {
      <strong aria-live="polite">"Week of {locale.date(monday, :long)}"</strong>
    }
    <small class="muted end">{when.zone_note()}</small>
  </div>
  <div class="week">
    <div class="hours" aria-hidden="true">
      for hour in @hours.first..@hours.end { <span>{locale.time(clock(hour * 60))}</span> }
    </div>
    for day in @days key day.day_number() {
      <div
        class="day"
        class.today={day == @today}
        class.past={day < @today}
        role="group"
        aria-label={locale.date(day, :full)}
      >
        <div class="day-name">"{locale.date(day, :short_weekday)} " <b>"{day.day}"</b></div>
        <div class="day-body">
          for half_hour in 2 * @hours.first..2 * @hours.end {
            <div class="slot">
              if locale.moment_at(day, clock(half_hour * 30)) is some(start) { slot(start) }
            </div>
          }
          for placed in day_layout.blocks_on(day, spans) {
            <Placed block={placed} hours={@hours}>block(placed.index)</Placed>
          }
        </div>
      </div>
    }
  </div>
  <div class="row">
    for hold in Hold.all {
      <small class="legend hold-{hold.name}">{describe(hold)}</small>
    }
  </div>
}

fn clock(minute: Int) -> time.TimeOfDay { time.TimeOfDay.from_ms_since_midnight(minute * 60_000) }

view Placed(block: Block, hours: Hours, children: view()) {
  live shown_minutes = (hours.end - hours.first) * 60

  <div
    class="placed"
    style.top="{percent(block.from - hours.first * 60, @shown_minutes)}%"
    style.height="{percent(block.to - block.from, @shown_minutes)}%"
    style.left="{percent(block.lane, block.lanes)}%"
    style.width="{percent(1, block.lanes)}%"
  >
    children()
  </div>
}

fn percent(part: Int, whole: Int) -> F64 { 100.0 * F64(part) / F64(whole) }

table describe(hold: Hold) -> Str {
  :booked       => "Booked"
  :yes          => "You said yes"
  :if_necessary => "If necessary"
  :suspended    => "Suspended"
}

pub view CommitmentBlock(commitment: Commitment) {
  live label = "{commitment.subject}, {when.hours(commitment.span)}: {describe(commitment.hold)}"

  <div class="block hold-{commitment.hold.name}" role="img" data-tip={@label} aria-label={@label}>
    <b>{commitment.subject}</b>
    <span>{locale.moment_time(commitment.span.start)}</span>
  </div>
}
