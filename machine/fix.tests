test "between two fixes the boom follows their arc at a steady rate" {
  from = Fix { pose: Pose { x: -10.0, y: 0.0, heading: 0.0 }, time: 4.0 }
  to = Fix { pose: Pose { x: 0.0, y: 10.0, heading: 90.0 }, time: 7.0 }
  pose = from.towards(to, 5.0).pose
  expect (pose.x + (75.0).sqrt()).hypot(pose.y - 5.0) < 1e-9 and (pose.heading - 30.0).abs() < 1e-9
  expect from.towards(to, 7.0) == to
}
