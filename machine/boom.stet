// A boom's sections, and the strips that they sweep.
import ../ground/grid { Grid, Point }
import ../ground/problem { Problem }
import ../raster/edges { GridPoint, max_coordinate, units_per_cell }
import ../raster/strips { Strip }
import ./motion { Motion, Pose }

// An arc is drawn as straight pieces, which stray from it by no more than this part of a cell.
const arc_tolerance = 1.0 / 16.0

// No arc on the grid is longer than the grid's perimeter, in cells.
const longest_arc = 8 * max_coordinate / units_per_cell

// `joints` has the ends of the sections, in metres to the right of the middle.
pub type Boom { joints: List<F64>, pub readonly width: F64 }

// The sections' widths in metres, from the driver's left to right.
pub fn Boom.new(widths: [F64]) -> Boom fails Problem {
  width = widths.sum()
  if widths.is_empty() or not widths.all(each => each > 0.0) or not width.is_finite() {
    fail Problem.bad_boom
  }

  var joints: List<F64> = [-width / 2.0]
  for index, each in widths { joints.push(joints[index] + each) }
  Boom { joints, width }
}

// A boom whose sections are all the same width.
pub fn Boom.even(width: F64, sections: Int) -> Boom fails Problem {
  if sections < 1 { fail Problem.bad_boom }
  Boom.new(List.filled(sections, width / F64(sections)))
}

pub fn Boom.sections(self) -> Int { @joints.size - 1 }

// Fails unless the whole boom is on the grid.
pub fn check_pose(boom: Boom, grid: Grid, pose: Pose) {
  if not pose.is_finite() { fail Problem.not_finite }
  place = Placement.of(pose)
  _ = grid.snap(place.point(boom.joints[0]))
  _ = grid.snap(place.point(boom.joints[boom.sections()]))
}

// A pose, with its sine and cosine worked out once for all of the joints.
type Placement { x: F64, y: F64, sin: F64, cos: F64 }

fn Placement.of(pose: Pose) -> Placement {
  angle = pose.angle()
  Placement { x: pose.x, y: pose.y, sin: angle.sin(), cos: angle.cos() }
}

fn Placement.point(self, rightward: F64) -> Point {
  Point { x: @x + rightward * @cos, y: @y - rightward * @sin }
}

// The boom's joints at each of several poses. Strips that touch are made from the very same points,
// which is why they leave no gap and don't overlap.
pub type Sweep { points: List<GridPoint>, joints: Int, pub readonly pieces: Int }

// Follows `motion`, which has to lead from `from` to `to`.
pub fn Sweep.new(boom: Boom, grid: Grid, from: Pose, to: Pose, motion: Motion) -> Sweep {
  arc = motion.tip_travel(boom.width / 2.0) / grid.cell_size
  if not (arc <= F64(longest_arc)) { fail Problem.too_far }

  // A chord strays from its arc by at most an eighth of the arc's length times its angle.
  needed = (arc * motion.turn.abs() / (8.0 * arc_tolerance)).sqrt().ceil()
  pieces = max(1, needed.to_int() else panic("a motion turns by a finite angle"))

  var points = List<GridPoint>()
  points.reserve((pieces + 1) * boom.joints.size)
  boom.place(grid, from, edit points)
  for piece in 1..pieces {
    boom.place(grid, from.after(motion.scaled(F64(piece) / F64(pieces))), edit points)
  }

  boom.place(grid, to, edit points)
  Sweep { points, joints: boom.joints.size, pieces }
}

fn Boom.place(self, grid: Grid, pose: Pose, edit points: List<GridPoint>) {
  place = Placement.of(pose)
  for joint in @joints { points.push(grid.snap(place.point(joint))) }
}

pub inline fn Sweep.strip(self, piece: Int, section: Int) -> Strip {
  before = piece * @joints + section
  after = before + @joints
  Strip {
    old_left: @points[before],
    old_right: @points[before + 1],
    left: @points[after],
    right: @points[after + 1],
  }
}
