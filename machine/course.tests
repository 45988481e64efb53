import random

const half_width = 9.0

// How far the middle has moved or the ends have swung. These tests' headings never wrap round.
fn apart(a: Pose, b: Pose) -> F64 {
  max((a.x - b.x).hypot(a.y - b.y), (a.heading - b.heading).abs().to_radians() * half_width)
}

fn Motion.is_along(self, other: Motion) -> Bool {
  (a, b) = (@scaled(1.0 / @tip_travel(1.0)), other.scaled(1.0 / other.tip_travel(1.0)))
  (a.forward - b.forward).hypot(a.rightward - b.rightward).hypot(a.turn - b.turn) < 1e-9
}

// Whether `motion` leads to the last pose from one that's 2 m away, with none much further since.
fn is_over_2_m(motion: Motion, poses: [Pose]) -> Bool {
  recent = poses[poses.size - 1]
  for earlier in reverse poses {
    metres = apart(earlier, recent)
    if metres >= 2.0 and motion.is_along(Motion.between(earlier, recent)) { return true }
    if metres > 2.36 { return false }
  }

  false
}

test "the course leads from a pose that's 2 m back to a recent one" (seed: u32) {
  var rng = random.new(Int(seed))
  var poses: List<Pose> = [Pose { x: 0.0, y: 0.0, heading: 0.0 }]
  var course = Course.straight_from(poses[0])

  // After 3 m straight on, it creeps, slides and swings to and fro, and never reverses.
  var motion = Motion { forward: 3.0, rightward: 0.0, turn: 0.0 }
  for _ in 0..150 {
    pose = poses[poses.size - 1].after(motion)
    poses.push(pose)
    course.follow(pose, 2.0 * half_width)

    recent = poses.find_last_where(each => each == course.measured.pose) else panic("it was given")
    expect poses[recent..].all(later => apart(later, poses[recent]) < 0.25)
    expect is_over_2_m(course.per_metre, poses[..recent + 1])

    if poses.size == 2 or rng.below(4) == 0 {
      motion = Motion {
        forward: 0.3 * rng.float() * F64(rng.below(2)),
        rightward: (rng.float() - 0.5) * F64(rng.below(2)),
        turn: 0.1 * (rng.float() - 0.5) * F64(rng.below(2)),
      }
    }
  }
}

test "noise while standing never adds up to a change of direction" {
  // Slipping and swinging in this order is how a car is parked, and each round seems to go 7 mm.
  side = each(0.1, -0.1)
  var course = Course.straight_from(Pose { x: 0.0, y: -3.0, heading: 0.0 })
  for _ in 0..200 {
    for (x, heading) in [(side, 1.0), (-side, 1.0), (-side, -1.0), (side, -1.0)] {
      course.follow(Pose { x, y: 0.0, heading }, 36.0)
      expect course.gear.is_forward and course.per_metre.forward > 0.99
    }
  }
}

test "reversing is noticed however slow it is" {
  var course = Course.straight_from(Pose { x: 0.0, y: -3.0, heading: 0.0 })
  for at in 0..=300_000 {
    course.follow(Pose { x: 0.0, y: -9e-7 * F64(at), heading: 0.0 }, 36.0)
  }

  expect course.per_metre.forward < -0.99
}

test "a steady turn is on the spot just if its radius is under 2 m, however it rounds" (seed: u32) {
  var rng = random.new(Int(seed))
  (radius, north) = (each(1.999_99, 2.0, 2.000_01), each(0.0, -9e6, 5e6))

  // The pivot is on any side, and the heading may have wound round many times.
  (bearing, heading) = (tau * rng.float(), rng.float() * each(360.0, 1e9))
  step = (0.005 + rng.float().powi(3)).copysign(rng.float() - 0.5)
  poses = List.filled_by(100, at => {
    turn = step * F64(at)
    Pose {
      x: radius * (bearing + turn).sin(),
      y: north + radius * (bearing + turn).cos(),
      heading: heading + turn.to_degrees(),
    }
  })

  metres_per_radian = if radius < 2.0 { half_width } else { radius }
  var course = Course.straight_from(poses[0])
  for at in 1..poses.size {
    course.follow(poses[at], 2.0 * half_width)
    if at >= 6 {
      expect (course.per_metre.turn.abs() * metres_per_radian - 1.0).abs() < 1e-6
    }
  }
}

test "a turn on a radius of 2 m still counts as steered after hours of circling" {
  step = each(0.001, 0.002, 0.003, 0.004, 0.005)
  var course = Course.straight_from(Pose { x: -2.0, y: 0.0, heading: 0.0 }), angle = 0.0
  for at in 0..102_000 {
    angle = (angle + if at < 100_000 { 3.0 } else { step }).floor_mod(tau)
    course.follow(
      Pose { x: -2.0 * angle.cos(), y: 2.0 * angle.sin(), heading: angle.to_degrees() },
      36.0,
    )
    expect (course.per_metre.turn - 0.5).abs() < 1e-6
  }
}
