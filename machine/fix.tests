test "exactly a limit is within it, however the times and positions round" {
  (epoch, northing, speed) = (each(0.0, -5.0, 1.8e9), each(0.0, -7.0, 5.4e6), each(0.25, 15.0))
  fixes = List.filled_by(100, step => {
    seconds = F64(step) * 0.1
    pose = Pose { x: 0.6 * speed * seconds, y: northing + 0.8 * speed * seconds, heading: 0.0 }
    Fix { pose, time: epoch + seconds }
  })

  for at in 1..fixes.size {
    (earlier, fix) = (fixes[at - 1], fixes[at])
    expect not fix.is_later_than(0.1, earlier) and fix.is_later_than(0.099_99, earlier)
    expect not fix.is_faster_than(speed, earlier) and fix.is_faster_than(speed * 0.9999, earlier)
    expect fix.is_as_fast_as(speed, earlier) and not fix.is_as_fast_as(speed * 1.0001, earlier)
  }
}

test "rounding excuses nothing when two times are as close as they can be" {
  earlier = Fix { pose: Pose { x: 0.0, y: 0.0, heading: 0.0 }, time: 1.0 }
  time = 1.0 + F64.epsilon()
  expect not Fix { ..earlier, time }.is_as_fast_as(0.25, earlier)
  expect Fix { pose: Pose { ..earlier.pose, x: 0.001 }, time }.is_faster_than(15.0, earlier)
}

test "between two fixes the boom follows their arc at a steady rate" {
  from = Fix { pose: Pose { x: -10.0, y: 0.0, heading: 0.0 }, time: 4.0 }
  to = Fix { pose: Pose { x: 0.0, y: 10.0, heading: 90.0 }, time: 7.0 }
  pose = from.towards(to, 5.0).pose
  expect (pose.x + (75.0).sqrt()).hypot(pose.y - 5.0) < 1e-9 and (pose.heading - 30.0).abs() < 1e-9
  expect from.towards(to, 7.0) == to
}
