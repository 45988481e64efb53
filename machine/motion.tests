import math { pi }

fn Pose.is_near(self, other: Pose) -> Bool {
  (@x - other.x).abs() < 1e-9
    and (@y - other.y).abs() < 1e-9
    and within_half_turn(@heading - other.heading).abs() < 1e-9
}

test "a quarter turn to the right follows a circle" {
  start = Pose { x: 0.0, y: 0.0, heading: 0.0 }
  motion = Motion.between(start, Pose { x: 10.0, y: 10.0, heading: 90.0 })
  expect motion.forward.is_near(5.0 * pi, 1e-9) and motion.rightward.abs() < 1e-9
  expect motion.tip_travel(6.0).is_near(8.0 * pi, 1e-9)
  side = 50.0.sqrt()
  expect start.after(motion.scaled(0.5)).is_near(Pose { x: 10.0 - side, y: side, heading: 45.0 })
}

test "a turn goes the short way round, and a half turn goes clockwise" {
  (from, to, turn) = each(
    (359.0, 1.0, 2.0),
    (1.0, -1.0, -2.0),
    (179.0, 181.0, 2.0),
    (10.0, 730.0, 0.0),
    (180.0, 0.0, 180.0),
  )

  motion =
    Motion.between(Pose { x: 0.0, y: 0.0, heading: from }, Pose { x: 0.0, y: 0.0, heading: to })
  expect (motion.turn.to_degrees() - turn).abs() < 1e-9
}

test "a turn goes the right way from any heading in thousandths of a degree" (heading: i32) {
  thousandths = each(180_000, -180_000, 179_999, -179_999, 1, -1, 0)
  from = Pose { x: 0.0, y: 0.0, heading: F64(heading) / 1000.0 }
  to = Pose { ..from, heading: F64(Int(heading) + thousandths) / 1000.0 }
  wanted = if thousandths == -180_000 { 180.0 } else { F64(thousandths) / 1000.0 }
  expect (Motion.between(from, to).turn.to_degrees() - wanted).abs() < 1e-6
}

test "the motion between two poses leads from one to the other" (a: [i16; 3], b: [i16; 3]) {
  from = Pose { x: F64(a[0]), y: F64(a[1]), heading: F64(a[2]) }
  to = Pose { x: F64(b[0]), y: F64(b[1]), heading: F64(b[2]) }
  expect from.after(Motion.between(from, to)).is_near(to)
}
