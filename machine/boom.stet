// A boom's sections, and the strips that they sweep.
import ../ground/grid { Grid, Point }
import ../ground/problem { Problem }
import ../raster/edges { GridPoint, max_coordinate, units_per_cell }
import ../raster/seams { follows, is_beside }
import ../raster/strips { Strip }
import ./motion { Motion, Pose }

// An arc is drawn as straight pieces, which stray from it by no more than this part of a cell.
const arc_tolerance = 1.0 / 16.0

// No arc on the grid is longer than the grid's perimeter, in cells.
const longest_arc = 8 * max_coordinate / units_per_cell

// A 54 m boom with a section for each 25 cm has 216. A sweep holds every joint at up to 10,000
// poses, which at this limit takes 160 MB.
const max_sections = 1024

// `joints` has the ends of the sections, in metres to the right of the middle.
pub type Boom { joints: List<F64>, pub readonly width: F64 }
  claim 2 <= @joints.size <= max_sections + 1

// The sections' widths in metres, from the driver's left to right.
pub fn Boom.new(widths: [F64]) -> Boom fails Problem {
  claim if succeeds { result.sections() == widths.size }

  check_section_count(widths.size)
  width = widths.sum()
  if not widths.all(each => each > 0.0) or not width.is_finite() { fail Problem.bad_boom }

  var joints: List<F64> = [-width / 2.0]
  for index, each in widths { joints.push(joints[index] + each) }
  Boom { joints, width }
}

// A boom whose sections are all the same width.
pub fn Boom.even(width: F64, sections: Int) -> Boom fails Problem {
  claim if succeeds { result.sections() == sections }

  check_section_count(sections)
  Boom.new(List.filled(sections, width / F64(sections)))
}

fn check_section_count(sections: Int) {
  if not (1 <= sections <= max_sections) { fail Problem.bad_boom }
}

pub fn Boom.sections(self) -> Int { @joints.size - 1 }

// Fails unless the whole boom is on the grid.
pub fn check_pose(boom: Boom, grid: Grid, pose: Pose) {
  if not pose.is_finite() { fail Problem.not_finite }
  place = Placement.of(pose)
  _ = grid.snap(place.point(boom.joints[0]))
  _ = grid.snap(place.point(boom.joints[boom.sections()]))
}

// A pose, with its sine and cosine worked out once for all of the joints.
type Placement { x: F64, y: F64, sin: F64, cos: F64 }

fn Placement.of(pose: Pose) -> Placement {
  angle = pose.angle()
  Placement { x: pose.x, y: pose.y, sin: angle.sin(), cos: angle.cos() }
}

fn Placement.point(self, rightward: F64) -> Point {
  Point { x: @x + rightward * @cos, y: @y - rightward * @sin }
}

// The boom's joints at each of several poses. Strips that touch are made from the very same points,
// which is why they leave no gap and don't overlap.
pub type Sweep { points: List<GridPoint>, joints: Int, pub readonly pieces: Int }

// Where a joint is after some of the pieces.
spec fn Sweep.corner(self, pieces: Int, joint: Int) -> GridPoint {
  at = pieces * @joints + joint
  if 0 <= at < @points.size { @points[at] } else { GridPoint { x: 0, y: 0 } }
}

pub spec fn Sweep.swept(self, piece: Int, section: Int) -> Strip {
  Strip {
    old_left: @corner(piece, section),
    old_right: @corner(piece, section + 1),
    left: @corner(piece + 1, section),
    right: @corner(piece + 1, section + 1),
  }
}

// Within a move, each strip shares its sides with those around it.
pub proof fn strips_share_their_seams(sweep: Sweep, piece: Int, section: Int) {
  claim follows(sweep.swept(piece + 1, section), sweep.swept(piece, section))
  claim is_beside(sweep.swept(piece, section), sweep.swept(piece, section + 1))
}

pub spec fn Sweep.starts_at(self, boom: Boom, grid: Grid, pose: Pose) -> Bool {
  every joint in 0..boom.joints.size { boom.is_joint(grid, pose, joint, @corner(0, joint)) }
}

// Whether the sweep starts with the boom's joints at one pose, and ends with them at another.
pub spec fn Sweep.leads(self, boom: Boom, grid: Grid, from: Pose, to: Pose) -> Bool {
  @pieces >= 1 and @starts_at(boom, grid, from) and every joint in 0..boom.joints.size {
    boom.is_joint(grid, to, joint, @corner(@pieces, joint))
  }
}

// The first strips of a move or a look-ahead start exactly where those of the move before it ended.
pub proof fn moves_share_their_seams(
  earlier: Sweep,
  later: Sweep,
  boom: Boom,
  grid: Grid,
  a: Pose,
  b: Pose,
) {
  require earlier.leads(boom, grid, a, b), later.starts_at(boom, grid, b)

  claim every section in 0..boom.sections() {
    follows(later.swept(0, section), earlier.swept(earlier.pieces - 1, section))
  }
}

// The sweep of a move, which turns at a steady rate, the short way round.
pub fn Sweep.between(boom: Boom, grid: Grid, from: Pose, to: Pose) -> Sweep {
  claim if succeeds { result.leads(boom, grid, from, to) }

  Sweep.new(boom, grid, from, to, Motion.between(from, to))
}

// Follows `motion`, which has to lead from `from` to `to`.
pub fn Sweep.new(boom: Boom, grid: Grid, from: Pose, to: Pose, motion: Motion) -> Sweep {
  claim if succeeds { result.leads(boom, grid, from, to) }

  arc = motion.tip_travel(boom.width / 2.0) / grid.cell_size
  if not (arc <= F64(longest_arc)) { fail Problem.too_far }

  // A chord strays from its arc by at most an eighth of the arc's length times its angle.
  needed = (arc * motion.turn.abs() / (8.0 * arc_tolerance)).sqrt().ceil()
  pieces = max(1, needed.to_int() else panic("a motion turns by a finite angle"))

  var points = List<GridPoint>()
  points.reserve((pieces + 1) * boom.joints.size)
  boom.place(grid, from, edit points)
  for piece in 1..pieces {
    invariant points.size == piece * boom.joints.size

    boom.place(grid, from.after(motion.scaled(F64(piece) / F64(pieces))), edit points)
  }

  boom.place(grid, to, edit points)
  Sweep { points, joints: boom.joints.size, pieces }
}

spec fn Boom.is_joint(self, grid: Grid, pose: Pose, joint: Int, point: GridPoint) -> Bool {
  0 <= joint < @joints.size
    and grid.snap(Placement.of(pose).point(@joints[joint])) returns snapped
    and snapped == point
}

fn Boom.place(self, grid: Grid, pose: Pose, edit points: List<GridPoint>) {
  claim if succeeds {
    points.size == old points.size + @joints.size
      and (old points).is_prefix_of(points)
      and every joint in 0..@joints.size {
        @is_joint(grid, pose, joint, points[old points.size + joint])
      }
  }

  place = Placement.of(pose)
  for joint in @joints { points.push(grid.snap(place.point(joint))) }
}

pub inline fn Sweep.strip(self, piece: Int, section: Int) -> Strip {
  claim result == @swept(piece, section)

  before = piece * @joints + section
  after = before + @joints
  Strip {
    old_left: @points[before],
    old_right: @points[before + 1],
    left: @points[after],
    right: @points[after + 1],
  }
}
