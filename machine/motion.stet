// Where the boom is, and how it gets from one place to another.
//
// Between two poses the boom is taken to turn at a steady rate, the short way round, so that each
// point of it follows an arc of a circle.

// The middle of the boom, in metres east and north, and the way that the machine faces, in degrees
// clockwise from north.
pub data Pose { x: F64, y: F64, heading: F64 }

// A steady motion as the driver sees it: metres along the arc, and radians clockwise.
pub data Motion { forward: F64, rightward: F64, turn: F64 }

internal fn Pose.is_finite(self) -> Bool {
  @x.is_finite() and @y.is_finite() and @heading.is_finite()
}

// How far the boom's middle has moved, in a straight line.
internal fn Pose.metres_from(self, earlier: Pose) -> F64 { (@x - earlier.x).hypot(@y - earlier.y) }

// The same for the course, which measures its whole trail at every pose. It's cheaper, but it can
// differ in the last digit, and its squares can overflow. Neither can stand in for the other,
// because that digit decides which pose is 25 cm or 2 m back, and so which ground is ahead.
internal fn Pose.quick_metres_from(self, earlier: Pose) -> F64 {
  (east, north) = (@x - earlier.x, @y - earlier.y)
  (east * east + north * north).sqrt()
}

// How far the heading has turned, the short way round.
internal fn Pose.degrees_from(self, earlier: Pose) -> F64 {
  within_half_turn(turn_between(earlier.heading, @heading)).abs()
}

// The heading in radians.
internal fn Pose.angle(self) -> F64 { within_half_turn(@heading).to_radians() }

// The same direction, as more than -180 degrees and at most 180.
fn within_half_turn(degrees: F64) -> F64 {
  clockwise = degrees.floor_mod(360.0)
  if clockwise > 180.0 { clockwise - 360.0 } else { clockwise }
}

// Degrees clockwise, the short way round. A half turn is clockwise even if rounding leaves it a
// hair over, as it does from 264.4 to 84.4.
fn turn_between(from: F64, to: F64) -> F64 {
  degrees = within_half_turn(within_half_turn(to) - within_half_turn(from))
  if degrees < -179.999_999 { degrees + 360.0 } else { degrees }
}

pub fn Motion.between(from: Pose, to: Pose) -> Motion {
  Motion.turning(from, to, turn_between(from.heading, to.heading).to_radians())
}

// The same for a `turn` that's known, which may be the long way round but not a whole circle.
pub fn Motion.turning(from: Pose, to: Pose, turn: F64) -> Motion {
  halfway = from.angle() + turn / 2.0
  (sin, cos) = (halfway.sin(), halfway.cos())
  east = (to.x - from.x) / chord_per_arc(turn)
  north = (to.y - from.y) / chord_per_arc(turn)
  Motion { forward: east * sin + north * cos, rightward: east * cos - north * sin, turn }
}

internal fn Pose.after(self, motion: Motion) -> Pose {
  halfway = @angle() + motion.turn / 2.0
  (sin, cos) = (halfway.sin(), halfway.cos())
  chord = motion.scaled(chord_per_arc(motion.turn))
  Pose {
    x: @x + chord.forward * sin + chord.rightward * cos,
    y: @y + chord.forward * cos - chord.rightward * sin,
    heading: within_half_turn(@heading) + motion.turn.to_degrees(),
  }
}

fn chord_per_arc(turn: F64) -> F64 {
  half = turn / 2.0
  if half == 0.0 { 1.0 } else { half.sin() / half }
}

pub fn Motion.scaled(self, factor: F64) -> Motion {
  Motion { forward: @forward * factor, rightward: @rightward * factor, turn: @turn * factor }
}

// How far the faster end of a boom travels.
pub fn Motion.tip_travel(self, half_width: F64) -> F64 {
  (@forward.abs() + @turn.abs() * half_width).hypot(@rightward)
}
