// The course soon forgets what the machine did before.
import coverage { GroundAhead, LookAhead, Point, Pose }
import ./driving {
  all_off, all_on, degrees_per_metre, pose, turned, wide_job, wide_job_after_a_leg,
}

const near = LookAhead { length: 1.0, skip: 1.0 }

fn is_all_untreated(ground: GroundAhead) -> Bool {
  ground.untreated > 0 and ground.treated == 0 and ground.outside == 0
}

fn is_all_treated(ground: GroundAhead) -> Bool {
  ground.treated > 0 and ground.untreated == 0 and ground.outside == 0
}

// The pose after some moves of 30 cm from facing north, turning right on a radius of 8 m.
fn in_right_turn(from: Pose, moves: Int) -> Pose {
  turned(from, Point { x: from.x + 8.0, y: from.y }, 0.3 * F64(moves) * degrees_per_metre(8.0))
}

test "reversing is noticed within 60 cm, and so is driving forward again" {
  var painter = wide_job_after_a_leg()
  far = LookAhead { ..near, skip: 12.0 }
  for at in 1..=100 {
    painter.move_to(pose(50.0, 40.0 - 0.1 * F64(at), 0.0), all_off)
    if at == 6 { expect painter.sections_wanted(near) == all_off }
  }

  expect painter.sections_wanted(far) == all_off
  for at in 1..=6 {
    painter.move_to(pose(50.0, 30.0 + 0.1 * F64(at), 0.0), all_off)
  }

  expect painter.sections_wanted(far) == all_on
}

test "after 3 m of a turn, the straight run before it no longer counts" {
  var painter = wide_job_after_a_leg(), jumped = wide_job_after_a_leg()
  start = painter.pose
  for at in 1..=10 { painter.move_to(in_right_turn(start, at), all_off) }
  jumped.jump_to(in_right_turn(start, 9))
  jumped.move_to(in_right_turn(start, 10), all_off)

  grounds = painter.ground_ahead(near)
  expect grounds == jumped.ground_ahead(near)
  expect grounds[..4].all(is_all_untreated) and grounds[9..].all(is_all_treated)
}

test "after the ends have swung 3 m on the spot, the straight run before no longer counts" {
  var painter = wide_job_after_a_leg()
  for at in 1..=10 {
    painter.move_to(pose(50.0, 40.0, (0.3 * F64(at) / 18.0).to_degrees()), all_off)
  }

  grounds = painter.ground_ahead(near)
  expect grounds[..6].all(is_all_untreated) and grounds[6..].all(is_all_treated)
}

test "a turn before a jump doesn't count after it" {
  var painter = wide_job()
  start = painter.pose
  for at in 1..=20 { painter.move_to(in_right_turn(start, at), all_off) }
  painter.jump_to(pose(50.0, 100.0, 0.0))
  expect painter.ground_ahead(near) == [GroundAhead { untreated: 300 }; 12]
  painter.move_to(pose(50.0, 100.3, 0.0), all_off)
  expect painter.ground_ahead(near) == [GroundAhead { untreated: 300 }; 12]
}
