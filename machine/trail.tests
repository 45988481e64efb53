import random

// Metres forward and degrees clockwise for each pose.
table Work | step: F64 | turn: F64 {
  standing | 0.0       | 0.0
  creeping | 0.001     | 0.0
  driving  | 0.3       | 0.0
  circling | 0.05      | 0.4
  spinning | 0.0       | 0.4
}

test "an hour of noisy poses leaves a trail short, and 2 m back in reach" {
  (work, half_width) = (each(Work.all), each(0.1, 18.0))
  var rng = random.new(1), truth = Pose { x: 0.0, y: 0.0, heading: 0.0 }
  var mark = Mark.first(truth)
  var trail = Trail.new(mark), longest = 0
  for _ in 0..36_000 {
    truth = truth.after(Motion { forward: work.step, rightward: 0.0, turn: work.turn.to_radians() })
    noisy = Pose {
      x: truth.x + 0.04 * (rng.float() - 0.5),
      y: truth.y + 0.04 * (rng.float() - 0.5),
      heading: truth.heading + 2.0 * (rng.float() - 0.5),
    }

    mark = mark.next(noisy, Motion.between(mark.pose, noisy).turn)
    trail.add(mark, half_width)
    longest = max(longest, trail.entries.size)
  }

  // At most, 5 m of creeping covers 22 boxes, and the noise spreads over 2 beside and 4 of swing.
  expect longest <= 22 * 2 * 4
  expect (trail.far_behind(mark, half_width) is none) == (work == :standing)
}
