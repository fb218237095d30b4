// Where each block goes in one day's column of a calendar.
import locale
import time
import ../../share/schedule { Span }

pub const minutes_a_day = 24 * 60

// A shorter block would have no room for its words.
const least_minutes = 25

// `index` is the span's place in the list that was given. `from` and `to` are minutes on the
// reader's clock. Blocks that overlap are side by side, each in one of `lanes`.
pub data Block { key index: Size, from: Int, to: Int, lane: Int = 0, lanes: Int = 1 }

pub fn blocks_on(day: time.Date, spans: [Span]) -> List<Block> {
  var blocks = List<Block>()
  for index, span in spans {
    starts_today = locale.local_date(span.start) == day
    if not starts_today and locale.local_date(span.end - 1m) != day { continue }

    // One that runs past midnight is drawn on both days.
    from = if starts_today {
      min(clock_minute(span.start), minutes_a_day - least_minutes)
    } else {
      0
    }

    to = if locale.local_date(span.end) == day { clock_minute(span.end) } else { minutes_a_day }
    blocks.push(Block { index, from, to: max(to, from + least_minutes) })
  }

  side_by_side(blocks)
}

fn clock_minute(at: Moment) -> Int {
  clock = time.time_of_day(at + (locale.utc_offset(at) else 0s))
  clock.hour * 60 + clock.minute
}

// Each block takes the first lane that's free. All those in a run of overlaps are equally wide.
fn side_by_side(blocks: [Block]) -> List<Block> {
  var placed = List<Block>(), lane_ends = List<Int>(), run_start = 0
  for block in blocks.sorted_by(it => it.from) {
    if lane_ends.all(end => end <= block.from) {
      lane_ends.clear()
      run_start = placed.size
    }

    lane = lane_ends.find_where(end => end <= block.from) else lane_ends.size
    if lane == lane_ends.size { lane_ends.push(block.to) } else { lane_ends[lane] = block.to }
    placed.push(Block { ..block, lane })
    for i in run_start..placed.size { placed[i].lanes = lane_ends.size }
  }

  placed
}
