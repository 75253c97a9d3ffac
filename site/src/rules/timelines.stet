// Lays a machine's guarantees out along a line of time, part by part.
import time { Date, days_between }
import ./guarantees { Cost }
import ./history { History, Work, installation }

const least_days_shown = 120

pub type Standing = in_force | ran_out | part_replaced

// One guarantee. `last` is its last day, or the day that its part was taken out if that was sooner.
pub data Bar { last: Date, standing: Standing }

// A cost that wasn't guaranteed has no bar.
pub data Row { work: Work, bars: List<(Cost, Bar?)> }

// The lane with no part is for all those that the machine came with and still has.
pub data Lane { part: Text?, is_billed: Bool, rows: List<Row> }

pub data Timeline { day: Date, days_back: Int, lanes: List<Lane> }

// The parts in `billed` come first, and are traced all the way back to the installation.
// `gone` is the day that the whole machine was taken out, which took out every part.
pub fn Timeline.new(history: History, billed: [Text], day: Date, gone: Date? = none) -> Timeline {
  // No guarantee outlasts its machine.
  claim if gone is some(out) and out <= day {
    every lane in result.lanes {
      every row in lane.rows { has_ended_by(row, out) }
    }
  }

  var lanes = List<Lane>()
  for part in Set.of(billed + history.bills.flat_map(bill => bill.parts())) {
    var works = history.work_on(part)
    works.sort_with((work, other) => work.is_before(other))
    is_billed = billed.has(part)
    shown = works.filter(work => is_billed or work.kind != :installed)
    lanes.push(Lane { part, is_billed, rows: shown.map(work => row_for(work, works, day, gone)) })
  }

  original = row_for(installation(history.machine), [], day, gone)
  lanes.push(Lane { part: none, is_billed: false, rows: [original] })
  Timeline { day, days_back: days_to_show(lanes, day), lanes }
}

spec fn has_ended_by(row: Row, out: Date) -> Bool {
  every it in row.bars {
    if it.1 is some(bar) { bar.standing != :in_force and bar.last <= out }
  }
}

// Where a date falls, from 0 to 100. The timeline's own day is always at 80.
pub fn Timeline.percent(self, date: Date) -> F64 {
  (80.0 + 76.0 * F64(days_between(@day, date)) / F64(@days_back)).clamp(0.0, 100.0)
}

fn row_for(work: Work, works: [Work], day: Date, gone: Date?) -> Row {
  claim if gone is some(out) and out <= day { has_ended_by(result, out) }

  var ends = works.filter(other => work.is_undone_by(other)).map(other => other.finished)
  if gone is some(out) { ends.push(out) }
  taken_out = ends.min()
  Row { work, bars: Cost.all.map(cost => (cost, bar_for(work.last_day(cost), taken_out, day))) }
}

fn bar_for(last_day: Date?, taken_out: Date?, day: Date) -> Bar? {
  last = try last_day
  if taken_out is some(out) and out <= last { return Bar { last: out, standing: :part_replaced } }
  Bar { last, standing: if day <= last { :in_force } else { :ran_out } }
}

// An old installation would squeeze the repairs into a corner, so it's left off the edge unless its
// guarantee still runs or there's nothing else to show.
fn days_to_show(lanes: [Lane], day: Date) -> Int {
  rows = lanes.flat_map(lane => lane.rows)
  has_repairs = rows.any(row => row.work.kind != :installed)
  var days_back = least_days_shown
  for row in rows {
    is_running = row.bars.any(((_, bar)) => bar?.standing == Standing.in_force)
    if row.work.kind == :installed and has_repairs and not is_running { continue }
    days_back = max(days_back, days_between(row.work.finished, day))
  }

  days_back
}
