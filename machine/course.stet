// Predicts where the boom is going from where it has just been.
import math { tau }
import ../ground/grid { Grid }
import ../ground/problem { Problem }
import ./boom { Boom, Sweep }
import ./motion { Motion, Pose }
import ./rounding { Measure, radius_share, stray_metres }
import ./switching { LookAhead }
import ./trail { Mark, Trail }

// The course is measured again after this many metres, and never over less. Noise in the positions
// of a machine that's creeping or standing would point it in a new direction each time.
const least_move = 0.25

// No tractor steers on a radius of under this many metres, so a tighter turn is one on the spot.
const tightest_steering = 2.0

// `per_metre` is the last motion that was measured, which ended at `measured`.
pub type Course { latest: Mark, trail: Trail, gear: Gear, measured: Mark, per_metre: Motion }

pub fn Course.straight_from(pose: Pose) -> Course {
  start = Mark.first(pose)
  Course {
    latest: start,
    trail: Trail.new(start),
    gear: Gear { is_forward: true, furthest: start },
    measured: start,
    per_metre: Motion { forward: 1.0, rightward: 0.0, turn: 0.0 },
  }
}

pub fn Course.follow(edit self, pose: Pose, boom_width: F64) {
  half_width = boom_width / 2.0
  moved = Motion.between(@latest.pose, pose)
  @latest = @latest.next(pose, moved.turn)
  @trail.add(@latest, half_width)
  if @gear.follow(@latest, moved.forward) is some(turning_point) {
    @trail.restart_at(turning_point)
    @measured = turning_point
  }

  if @can_measure_from(@measured, half_width) { @measure(half_width) }
}

// Whether the boom's middle has got far enough from the start for there to be a course.
pub fn has_moved_off(start: Pose, pose: Pose) -> Bool {
  Measure.metres(start, pose).reaches(least_move)
}

// Timed driving may open a gate as soon as the boom has moved off, so the first course is measured
// by then. That alone allows for rounding here. If later measurements did too, some would come a
// pose sooner, and look at other ground.
fn Course.can_measure_from(self, earlier: Mark, half_width: F64) -> Bool {
  @latest.move_or_swing_from(earlier, half_width) >= least_move
    or (earlier.is_first() and has_moved_off(earlier.pose, @latest.pose))
}

fn Course.measure(edit self, half_width: F64) {
  earlier = @trail.far_behind(@latest, half_width) else {
    if not @can_measure_from(@trail.start, half_width) { return }
    @trail.start
  }

  moved = @latest.motion_from(earlier)
  at_middle = moved.forward.hypot(moved.rightward)
  furthest = max(at_middle, moved.turn.abs() * half_width)

  // The middle of a boom that turns on the spot goes nowhere, so then its ends are measured.
  slack = radius_share(earlier, @latest)
  is_on_the_spot = at_middle * (1.0 + slack) < moved.turn.abs() * tightest_steering
  metres = if is_on_the_spot { furthest } else { at_middle }
  @per_metre = moved.scaled(1.0 / metres)
  @measured = @latest
}

// The ground that a look covers, if the boom holds this course from `pose`.
pub fn Course.sweep_ahead(self, boom: Boom, grid: Grid, pose: Pose, look: LookAhead) -> Sweep {
  if not (is_distance(look.length) and is_distance(look.skip)) { fail Problem.bad_look_ahead }

  // With no skip it starts at the very pose where the last strip ended, so it has none of its
  // cells.
  from = if look.skip == 0.0 { pose } else { pose.after(@per_metre.scaled(look.skip)) }

  // A second time round a circle would only count the same ground again.
  length = min(max(look.length, grid.cell_size), tau / @per_metre.turn.abs())
  motion = @per_metre.scaled(length)
  Sweep.new(boom, grid, from, from.after(motion), motion)
}

fn is_distance(metres: F64) -> Bool { metres >= 0.0 and metres.is_finite() }

// Which way the boom's middle is going, the furthest that it has got that way, and how many metres
// it has come back since.
type Gear { is_forward: Bool, furthest: Mark, come_back: F64 = 0.0 }

// Takes a move to `mark`. If that shows a change between forward and reverse, returns where it was.
fn Gear.follow(edit self, mark: Mark, forward: F64) -> Mark? {
  onward = if @is_forward { forward } else { -forward }

  // Noise while standing could add up over the hours, but it gets the boom nowhere.
  at_most = mark.pose.quick_metres_from(@furthest.pose) + stray_metres
  @come_back = min(max(@come_back - onward, 0.0), at_most)
  if @come_back <= stray_metres { @furthest = mark }
  if @come_back < least_move { return none }

  turning_point = @furthest
  self = Gear { is_forward: not @is_forward, furthest: mark }
  turning_point
}
