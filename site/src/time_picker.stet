// Proposing times, on top of the organizer's own calendar.
import icons { Icon }
import locale
import ../../share/schedule { Minutes, Span }
import ../../src/agenda { Commitment }
import ./week_grid { CommitmentBlock, WeekGrid }
import ./when

// The grid is for a pointer. From the keyboard, the field and the list below it do the same.
pub view TimePicker(
  starts: [Moment],
  minutes: Minutes,
  commitments: [Commitment],
  edit typed: Moment?,  // what's in the field, and hasn't been added yet
  on.add: Moment,
  on.remove: Moment,
) {
  var opened_at = Clock.now()

  <hgroup>
    <h2>"When"</h2>
    <p>"Click the calendar to propose a time, and click that time again to take it back."</p>
  </hgroup>
  <WeekGrid spans={commitments.map(it => it.span) + starts.map(start => Span(start, minutes))}>
    view slot(start) {
      if start <= @opened_at or starts.has(start) { return }
      <button
        type="button"
        class="plain free"
        tabindex="-1"
        aria-label="Propose {when.start(start)}"
        on.click={await on.add(start)}
      >
        "+ {locale.moment_time(start)}"
      </button>
    }
    view block(index) {
      if commitments.get(index) is some(commitment) {
        <CommitmentBlock commitment={commitment}/>
      } else if starts.get(index - commitments.size) is some(start) {
        <button
          type="button"
          class="plain proposed"
          tabindex="-1"
          aria-label="Take back {when.start(start)}"
          on.click={await on.remove(start)}
        >
          <span class="block"><b>{locale.moment_time(start)}</b></span>
        </button>
      }
    }
  </WeekGrid>
  <ExactTime typed={edit @typed} on.add={await on.add(value)}/>
  <ul class="chosen" aria-label="Proposed times">
    for start in starts.sorted() {
      <li>
        <span>{when.start(start)}</span>
        <button
          type="button"
          class="ghost icon small"
          aria-label="Remove {when.start(start)}"
          on.click={await on.remove(start)}
        >
          <Icon name={icons.x}/>
        </button>
      </li>
    }
  </ul>
}

view ExactTime(edit typed: Moment?, on.add: Moment) {
  fn add() {
    start = @typed else return
    await on.add(start)
    if @typed == start { @typed = none }
  }

  <div class="exact">
    <label>
      "Or type a time"
      <input type="datetime-local" value={edit @typed} on.keydown.enter.prevent={await add()}/>
    </label>
    <button type="button" disabled={@typed is none} on.click={await add()}>"Add time"</button>
  </div>
}
