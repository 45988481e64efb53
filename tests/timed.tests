// Helpers for the tests of timed driving. A tick is a tenth of a second.
import coverage { Boom, Field, Painter, Pose, Timing, Treatment }
import ../ground/shapes { rectangle }
import ./driving { all_off, all_on, pose, treatment }

pub const slow_opening = Timing {
  opening_delay: 1.24,
  shutting_delay: 0.46,
  length: 1.0,
  top_speed: 15.0,
  longest_gap: 2.0,
}

pub const slow_shutting = Timing { ..slow_opening, opening_delay: 0.46, shutting_delay: 1.24 }

pub fn seconds(tick: Int) -> F64 { F64(tick) / 10.0 }

// Where a machine is that left (50, 10) at time 0, going north at 5 m/s.
pub fn northward(tick: Int) -> Pose { pose(50.0, 10.0 + 0.5 * F64(tick), 0.0) }

// A 36 m boom of 12 sections that has just begun timed driving, in a field that's 100 m by 200 m.
// Treated bands and ditches lie across its way, each between two values of y.
pub fn timed_job(timing: Timing, bands: [(F64, F64)] = [], ditches: [(F64, F64)] = []) -> Painter {
  holes = ditches.map(((south, north)) => rectangle(20.0, south, 80.0, north))
  field = Field.new(rectangle(0.0, 0.0, 100.0, 200.0), holes)
  var painter = Painter.new(field, Boom.even(36.0, 12), northward(0))
  for (south, north) in bands {
    painter.jump_to(pose(50.0, south, 0.0))
    painter.move_to(pose(50.0, north, 0.0), all_on)
  }

  painter.begin_timed(northward(0), 0.0, timing)
  painter
}

// Returns the commands at each tick from `first` to `last`.
pub fn go_north(edit painter: Painter, first: Int, last: Int) -> List<List<Bool>> {
  var answers = List<List<Bool>>()
  for tick in first..=last {
    answers.push(painter.drive_to(northward(tick), seconds(tick)))
  }

  answers
}

// The job after tick 19, once its master switch has gone on at 1.95 s. So every section is first
// commanded on at tick 20, which comes next.
pub fn on_from_tick_20(
  timing: Timing,
  bands: [(F64, F64)] = [],
  ditches: [(F64, F64)] = [],
) -> Painter {
  var painter = timed_job(timing, bands, ditches)
  answers = go_north(edit painter, 1, 19)
  expect answers.all(answer => answer == all_off)
  painter.set_master(true, 1.95)
  painter
}

// The job just after its pose at a tick, with the master switch on since time 0, and every section
// commanded on since tick 1.
pub fn on_from_start_until(tick: Int) -> Painter {
  var painter = timed_job(slow_opening)
  painter.set_master(true, 0.0)
  answers = go_north(edit painter, 1, tick)
  expect answers.all(answer => answer == all_on)
  painter
}

// The runs of cells that are treated one way along a line to the north, in tenths of a metre.
pub fn runs(painter: Painter, wanted: Treatment, x: F64 = 51.55) -> List<(Int, Int)> {
  var found = List<(Int, Int)>(), start = 0
  for row in 0..=2000 {
    if treatment(painter, x, (F64(row) + 0.5) / 10.0) == wanted { continue }
    if start < row { found.push((start, row)) }
    start = row + 1
  }

  found
}

pub fn once_and_repeated(painter: Painter) -> (Int, Int) {
  (painter.totals().once, painter.totals().repeated)
}
