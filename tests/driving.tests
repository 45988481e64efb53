// Helpers for the tests that use the package as a caller would.
import coverage { Boom, Field, GroundAhead, LookAhead, Painter, Point, Pose, Treatment }
import random
import ../ground/shapes { rectangle }

// For the twelve sections of `wide_job` and of the timed jobs.
pub const all_on = [true; 12]
pub const all_off = [false; 12]

// For a boom of four sections.
pub const four_on = [true; 4]
pub const four_off = [false; 4]

pub fn between(edit rng: random.Rng, low: F64, high: F64) -> F64 {
  low + rng.float() * (high - low)
}

pub fn pose(x: F64, y: F64, heading: F64) -> Pose { Pose { x, y, heading } }

// A square field with its south-west corner at (0, 0), in cells of 10 cm.
pub fn square_job(side: F64, take boom: Boom, start: Pose) -> Painter {
  Painter.new(Field.new(rectangle(0.0, 0.0, side, side)), boom, start)
}

// A 36 m boom of 12 sections, facing north near the south end of a field that's 100 m by 200 m.
pub fn wide_job() -> Painter {
  field = Field.new(rectangle(0.0, 0.0, 100.0, 200.0))
  Painter.new(field, Boom.even(36.0, 12), pose(50.0, 10.0, 0.0))
}

// The same, once it has spread 30 m and got to (50, 40).
pub fn wide_job_after_a_leg() -> Painter {
  var painter = wide_job()
  for at in 1..=100 {
    painter.move_to(pose(50.0, 10.0 + 0.3 * F64(at), 0.0), all_on)
  }

  painter
}

pub fn ahead_of(from: Pose, metres: F64) -> Pose {
  angle = from.heading.to_radians()
  pose(from.x + metres * angle.sin(), from.y + metres * angle.cos(), from.heading)
}

// The pose after sliding at some degrees clockwise from the heading, without turning.
pub fn aside(from: Pose, angle: F64, metres: F64) -> Pose {
  Pose { ..ahead_of(Pose { ..from, heading: from.heading + angle }, metres), heading: from.heading }
}

// The pose after turning clockwise about a point.
pub fn turned(from: Pose, centre: Point, degrees: F64) -> Pose {
  (sin, cos) = (degrees.to_radians().sin(), degrees.to_radians().cos())
  (x, y) = (from.x - centre.x, from.y - centre.y)
  pose(centre.x + x * cos + y * sin, centre.y - x * sin + y * cos, from.heading + degrees)
}

// How far a machine turns in one metre, about a pivot that's `radius` to its right. A radius under
// 2 m is a turn on the spot, which is measured at the ends of an 8 m boom.
pub fn degrees_per_metre(radius: F64) -> F64 {
  (1.0 / if radius.abs() < 2.0 { 4.0 } else { radius.abs() }).to_degrees().copysign(radius)
}

pub fn treatment(painter: Painter, x: F64, y: F64) -> Treatment? {
  painter.treatment_at(Point { x, y })
}

// Treats the stretch that a look should cover, with one of four sections. Then it drives `route`,
// and expects to see all of that ground ahead and no other. `onward` gives the pose that's some
// metres beyond the route's end.
pub fn check_foresees(
  take field: Field,
  take boom: Boom,
  section: Int,
  route: [Pose],
  look: LookAhead,
  onward: fn(F64) -> Pose,
) {
  var painter = Painter.new(field, boom, onward(look.skip))
  painter.move_to(onward(look.skip + look.length), List.filled_by(4, at => at == section))
  passes = painter.totals().once + 2 * painter.totals().repeated

  painter.jump_to(route[0])
  for next in route[1..] { painter.move_to(next, four_off) }

  // A section that slides sideways may cover no cell, and then one stands for its strip.
  expect painter.ground_ahead(look)[section]
    == GroundAhead { treated: passes, untreated: Int(passes == 0) }
}
