import ./motion { Pose }

fn north(time: F64, y: F64) -> Fix { Fix { pose: Pose { x: 0.0, y, heading: 0.0 }, time } }

// Each step is a time, and the metres north of where the machine was at time 0.
fn pace_after(steps: [(F64, F64)]) -> Pace? {
  var speedometer = Speedometer.new(north(0.0, 0.0))
  for (time, y) in steps { speedometer.follow(north(time, y)) }
  speedometer.pace()
}

test "speed is measured over the last second, or what there is of it" {
  expect pace_after([]) is none
  expect pace_after([(0.25, 1.0)])?.speed == 4.0
  expect pace_after([(0.5, 9.0), (1.0, 10.0), (1.5, 12.0)])?.speed == 3.0
  expect pace_after([(2.0, 8.0), (2.25, 8.0)])?.speed == 3.0
  expect pace_after([(2.0, 8.0), (4.0, 10.0)])?.speed == 1.0
}

test "under 0.25 m/s in a straight line, the machine is standing" {
  expect pace_after([(1.0, 0.25)])?.speed == 0.25
  expect pace_after([(1.0, 0.249_999)]) is none
  expect pace_after([(0.5, 3.0), (1.0, 0.1)]) is none
}

test "lost poses don't change the interval" {
  expect pace_after([(0.25, 1.0), (2.0, 8.0)])?.interval == 0.25
}

test "after an hour it holds a second of poses" {
  speed = each(0.0, 5.0)
  var speedometer = Speedometer.new(north(0.0, 0.0))
  for step in 1..=8 * 3600 {
    speedometer.follow(north(F64(step) / 8.0, speed * F64(step) / 8.0))
  }

  expect speedometer.earlier.size == 8 and speedometer.gaps.size == 5
}
