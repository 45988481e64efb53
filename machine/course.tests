import random

const half_width = 9.0

// How far the middle has moved or the ends have swung. These tests' headings never wrap round.
fn apart(a: Pose, b: Pose) -> F64 {
  max((a.x - b.x).hypot(a.y - b.y), (a.heading - b.heading).abs().to_radians() * half_width)
}

fn Motion.is_along(self, other: Motion) -> Bool {
  (a, b) = (@scaled(1.0 / @tip_travel(1.0)), other.scaled(1.0 / other.tip_travel(1.0)))
  (a.forward - b.forward).hypot(a.rightward - b.rightward).hypot(a.turn - b.turn) < 1e-9
}

// Whether `motion` leads to the last pose from one that's 2 m away, with none much further since.
fn is_over_2_m(motion: Motion, poses: [Pose]) -> Bool {
  recent = poses[poses.size - 1]
  for earlier in reverse poses {
    metres = apart(earlier, recent)
    if metres >= 2.0 and motion.is_along(Motion.between(earlier, recent)) { return true }
    if metres > 2.36 { return false }
  }

  false
}

test "the course leads from a pose that's 2 m back to a recent one" (seed: u32) {
  var rng = random.new(Int(seed))
  var poses: List<Pose> = [Pose { x: 0.0, y: 0.0, heading: 0.0 }]
  var course = Course.straight_from(poses[0])

  // After 3 m straight on, it creeps, slides and swings to and fro, and never reverses.
  var motion = Motion { forward: 3.0, rightward: 0.0, turn: 0.0 }
  for _ in 0..150 {
    pose = poses[poses.size - 1].after(motion)
    poses.push(pose)
    course.follow(pose, 2.0 * half_width)

    recent = poses.find_last_where(each => each == course.measured.pose) else panic("it was given")
    expect poses[recent..].all(later => apart(later, poses[recent]) < 0.25)
    expect is_over_2_m(course.per_metre, poses[..recent + 1])

    if poses.size == 2 or rng.below(4) == 0 {
      motion = Motion {
        forward: 0.3 * rng.float() * F64(rng.below(2)),
        rightward: (rng.float() - 0.5) * F64(rng.below(2)),
        turn: 0.1 * (rng.float() - 0.5) * F64(rng.below(2)),
      }
    }
  }
}

test "noise while standing never adds up to a change of direction" {
  // Slipping and swinging in this order is how a car is parked, and each round seems to go 7 mm.
  side = each(0.1, -0.1)
  var course = Course.straight_from(Pose { x: 0.0, y: -3.0, heading: 0.0 })
  for _ in 0..200 {
    for (x, heading) in [(side, 1.0), (-side, 1.0), (-side, -1.0), (side, -1.0)] {
      course.follow(Pose { x, y: 0.0, heading }, 36.0)
      expect course.gear.is_forward and course.per_metre.forward > 0.99
    }
  }
}

test "reversing is noticed however slow it is" {
  var course = Course.straight_from(Pose { x: 0.0, y: -3.0, heading: 0.0 })
  for at in 0..=300_000 {
    course.follow(Pose { x: 0.0, y: -9e-7 * F64(at), heading: 0.0 }, 36.0)
  }

  expect course.per_metre.forward < -0.99
}
