// Whatever the machine did before, a steady motion soon gives the ground that's painted next.
import coverage { Boom, Field, LookAhead, Point, Pose }
import random
import ../ground/shapes { rectangle }
import ./driving { aside, between, check_foresees, pose, turned }

// A straight motion is at an angle to the heading. A turn's pivot is `radius` away, at such an
// angle. Both are in degrees, and `rate` is degrees clockwise for each metre.
type Steady = straight(F64) | turn(Turn)
data Turn { angle: F64, radius: F64, rate: F64 }

fn either_way(edit rng: random.Rng) -> F64 {
  if rng.below(2) == 0 { 1.0 } else { -1.0 }
}

fn Steady.after(self, from: Pose, metres: F64) -> Pose {
  match self {
    :straight(angle) => aside(from, angle, metres)
    :turn(turn) => {
      pivot = aside(from, turn.angle, turn.radius)
      turned(from, Point { x: pivot.x, y: pivot.y }, turn.rate * metres)
    }
  }
}

// No move turns by half a circle, since that would be taken the other way round.
fn Steady.longest_move(self) -> F64 {
  if self is :turn(turn) { 179.0 / turn.rate.abs() } else { F64.infinity() }
}

// Forward if `direction` is 1, and in reverse if it's -1.
fn random_steering(edit rng: random.Rng, direction: F64) -> Steady {
  if rng.below(3) == 0 { return :straight(90.0 - 90.0 * direction) }
  (side, radius) = (either_way(edit rng), 2.01 + 30.0 * rng.float().powi(2))
  :turn(Turn { angle: 90.0 * side, radius, rate: (side * direction / radius).to_degrees() })
}

// Steering, a slide, or a turn on the spot about the middle or a point that's near it.
fn random_motion(edit rng: random.Rng, half_width: F64) -> Steady {
  angle = between(edit rng, 0.0, 360.0)
  direction = either_way(edit rng)
  match rng.below(5) {
    0 => :straight(angle)
    1 => :straight(90.0 * direction + between(edit rng, -8.0, 8.0))
    2 => random_steering(edit rng, direction)
    else => {
      radius = if rng.below(2) == 0 { 0.0 } else { between(edit rng, 0.0, 1.99) }
      :turn(Turn { angle, radius, rate: (direction / max(half_width, radius)).to_degrees() })
    }
  }
}

// Adds moves of uneven lengths, which may be anything from tiny to the whole distance.
fn drive(edit route: List<Pose>, edit rng: random.Rng, motion: Steady, metres: F64) {
  from = route[route.size - 1]
  longest = min(0.03 + 2.0 * metres * rng.float().powi(3), motion.longest_move())
  var done = 0.0
  while done < metres {
    done = min(done + longest * rng.float(), metres)
    route.push(motion.after(from, done))
  }
}

fn random_route(edit rng: random.Rng, half_width: F64) -> List<Pose> {
  var route: List<Pose> = [pose(rng.float(), rng.float(), between(edit rng, 0.0, 360.0))]
  for _ in 0..rng.below(8) {
    motion = random_motion(edit rng, half_width)
    metres = 5.0 * rng.float().powi(3)
    drive(edit route, edit rng, motion, metres)
  }

  route
}

// Draws a section and a skip, and checks that look against `motion` going on beyond the route.
fn check_any_look(route: [Pose], motion: Steady, half_width: F64, edit rng: random.Rng) {
  (last, section) = (route[route.size - 1], rng.below(4))
  look = LookAhead { length: min(1.0, motion.longest_move() / 2.0), skip: 4.0 * rng.float() }
  field = Field.new(rectangle(last.x - 30.0, last.y - 30.0, last.x + 30.0, last.y + 30.0))
  boom = Boom.even(2.0 * half_width, 4)
  check_foresees(field, boom, section, route, look, metres => motion.after(last, metres))
}

fn random_half_width(edit rng: random.Rng) -> F64 { 0.25 + 20.0 * rng.float().powi(3) }

test "after 3 m of any steady motion, the ground ahead is what's painted next" (seed: u32) {
  var rng = random.new(Int(seed) * 8 + each(0..8))
  half_width = random_half_width(edit rng)
  var route = random_route(edit rng, half_width)
  motion = random_motion(edit rng, half_width)
  drive(edit route, edit rng, motion, 3.0)
  check_any_look(route, motion, half_width, edit rng)
}

test "50 cm after a change of direction, the ground ahead is what's painted next" (seed: u32) {
  var rng = random.new(Int(seed) * 8 + each(0..8))
  (half_width, direction) = (random_half_width(edit rng), either_way(edit rng))
  var route = random_route(edit rng, half_width)
  (before, metres) = (random_steering(edit rng, direction), between(edit rng, 0.5, 4.0))
  drive(edit route, edit rng, before, metres)

  // At the stop it may slip sideways, or swing about a point that's ahead of the boom.
  swing = Turn { angle: 0.0, radius: F64(rng.below(2)), rate: 40.0 }
  match rng.below(4) {
    0 => drive(edit route, edit rng, :straight(90.0), 1.0)
    1 => drive(edit route, edit rng, :turn(swing), 4.0)
    else => {}
  }

  after = random_steering(edit rng, -direction)
  drive(edit route, edit rng, after, 0.5)
  check_any_look(route, after, half_width, edit rng)
}
