// Which ground a look-ahead covers.
import coverage { Boom, Field, GroundAhead, LookAhead, Painter, Point, Pose }
import math { pi }
import random
import ../ground/shapes { rectangle }
import ./driving {
  ahead_of, all_off, all_on, check_foresees, degrees_per_metre, four_off, four_on, pose, square_job,
  turned, wide_job,
}

// Everything south of y = 10 is treated, and the boom is on that line, facing north.
fn job_treated_behind() -> Painter {
  var painter = square_job(20.0, Boom.even(8.0, 4), pose(10.0, 0.0, 0.0))
  painter.move_to(pose(10.0, 10.0, 0.0), four_on)
  painter
}

fn is_looking_back(painter: Painter) -> Bool {
  painter.ground_ahead(LookAhead { length: 2.0 }).all(ground => ground.untreated < ground.treated)
}

// Treats a narrow diagonal band and a wide one, so that ground elsewhere has other counts.
fn job_with_bands(start: Pose) -> Painter {
  var painter = square_job(20.0, Boom.even(8.0, 4), start)
  for (x, heading, sections) in [(2.0, 30.0, four_on), (24.0, -50.0, [false, true, false, true])] {
    painter.jump_to(pose(x, -3.0, heading))
    painter.move_to(ahead_of(painter.pose, 40.0), sections)
  }

  painter.jump_to(start)
  painter
}

// Checks the look-ahead against driving on, with one section on from `from` to `to`.
fn check_comes_true(take painter: Painter, look: LookAhead, from: Pose, to: Pose) {
  section = each(0..4)
  ground = painter.ground_ahead(look)[section]

  var fresh = square_job(20.0, Boom.even(8.0, 4), from)
  fresh.move_to(to, List.filled_by(4, at => at == section))
  expect ground.untreated + ground.treated == fresh.totals().once

  before = painter.totals()
  painter.jump_to(from)
  painter.move_to(to, List.filled_by(4, at => at == section))
  expect ground.untreated == before.untreated - painter.totals().untreated
}

test "a skip follows the turn, going forward or back" {
  (radius, direction) = (each(0.0, 1.0, -3.0, 6.0, -12.0), each(1.0, -1.0))
  var painter = job_with_bands(pose(11.013, 8.027, 0.0))
  pivot = Point { x: 11.013 + radius, y: 8.027 }

  degrees = direction * degrees_per_metre(radius)
  painter.move_to(turned(painter.pose, pivot, degrees), four_off)
  from = turned(painter.pose, pivot, 3.0 * degrees)

  // An arc of 2 m would need exactly five pieces, so rounding could draw the two differently.
  to = turned(painter.pose, pivot, 4.9 * degrees)
  check_comes_true(painter, LookAhead { length: 1.9, skip: 3.0 }, from, to)
}

test "in any turn that can be steered, skip and length are metres that the machine travels" {
  var rng = random.new(each(0..70))
  section = each(0..4)
  boom = Boom.even(2.0 + 38.0 * rng.float(), 4)
  field = Field.new(rectangle(-50.0, -50.0, 50.0, 50.0))

  // The pivot is on any side of the boom, since a boom is seldom in line with the axle.
  (pivot, radius) = (Point { x: 0.0, y: 0.0 }, 2.01 + 20.0 * rng.float().powi(2))
  start = turned(pose(radius, 0.0, 360.0 * rng.float()), pivot, 360.0 * rng.float())
  degrees = each(1.0, -1.0) * (1.0 / radius).to_degrees()

  look = LookAhead { length: 0.5 + rng.float(), skip: 4.0 * rng.float() }
  route = [turned(start, pivot, -0.3 * degrees), start]
  check_foresees(
    field,
    boom,
    section,
    route,
    look,
    metres => turned(start, pivot, metres * degrees),
  )
}

test "on the spot, a turn is noticed and measured at the ends of the boom" {
  (half_width, radius) = (each(3.0, 9.0), each(0.0, 1.9))
  pivot = Point { x: 15.013, y: 15.027 }
  start = pose(pivot.x - radius, pivot.y, 0.0)
  degrees = (1.0 / half_width).to_degrees()
  var painter = square_job(30.0, Boom.even(2.0 * half_width, 4), start)
  painter.move_to(turned(start, pivot, 0.26 * degrees), four_off)
  grounds = painter.ground_ahead(LookAhead { length: 1.9 })
  painter.move_to(turned(painter.pose, pivot, 1.9 * degrees), four_on)
  expect grounds.sum(ground => ground.untreated) == painter.totals().once
}

test "a skip follows a straight course, even in reverse or sliding down a slope" {
  (east, north) = each((0.0, 1.0), (0.0, -1.0), (0.6, 0.8), (-0.8, -0.6))
  var painter = job_with_bands(pose(11.013 - east, 8.027 - north, 0.0))
  painter.move_to(pose(11.013, 8.027, 0.0), four_off)
  from = pose(11.013 + 3.0 * east, 8.027 + 3.0 * north, 0.0)
  to = pose(11.013 + 5.0 * east, 8.027 + 5.0 * north, 0.0)
  check_comes_true(painter, LookAhead { length: 2.0, skip: 3.0 }, from, to)
}

test "the course is measured again after 25 cm, and no sooner" {
  var painter = job_treated_behind()
  for y in [9.875, 9.751] {
    painter.move_to(pose(10.0, y, 0.0), four_off)
    expect not is_looking_back(painter)
  }

  painter.move_to(pose(10.0, 9.75, 0.0), four_off)
  expect is_looking_back(painter)
}

test "after a jump, the course is first measured at 25 cm to within rounding" {
  var painter = wide_job()
  look = LookAhead { length: 1.0 }
  painter.jump_to(pose(50.0, 0.0, 0.0))
  painter.move_to(pose(50.0, 64.1, 0.0), all_on)
  painter.jump_to(pose(50.0, 64.1, 0.0))
  painter.move_to(pose(50.0, 63.86, 0.0), all_off)
  expect painter.sections_wanted(look) == all_on
  painter.move_to(pose(50.0, 63.85, 0.0), all_off)
  expect painter.sections_wanted(look) == all_off
}

test "after a change of direction, the course lags by no more than 50 cm" {
  var painter = job_treated_behind()
  turning_point = 10.0 + F64(each(0..64)) / 128.0
  while painter.pose.y < turning_point {
    painter.move_to(ahead_of(painter.pose, 1.0 / 128.0), four_off)
  }

  for _ in 0..64 {
    painter.move_to(ahead_of(painter.pose, -1.0 / 128.0), four_off)
  }

  expect is_looking_back(painter)
}

test "the course is measured as soon as there are 25 cm since the turning point" {
  var painter = job_treated_behind()
  turning_point = 10.0 + F64(each(0..16)) / 64.0
  painter.move_to(pose(10.0, turning_point, 0.0), four_off)
  painter.move_to(pose(10.0, turning_point - 0.25, 0.0), four_off)
  expect is_looking_back(painter)
}

test "a swing that comes back to the start leaves nothing to measure, so the course stays" {
  start = pose(10.0, 10.0, 0.0)
  var painter = job_with_bands(start), swinging = job_with_bands(pose(10.0, 10.0, -5.0))
  painter.move_to(pose(10.0, 10.0, 5.0), four_off)
  painter.move_to(start, four_off)
  swinging.move_to(start, four_off)
  look = LookAhead { length: 1.9 }
  expect painter.ground_ahead(look) == swinging.ground_ahead(look)
}

test "a jump sets the course straight ahead, and it's measured from there" {
  var painter = job_treated_behind()
  painter.move_to(pose(10.0, 15.0, 0.0), four_off)
  painter.move_to(pose(10.0, 14.0, 0.0), four_off)
  painter.jump_to(pose(10.0, 10.0, 0.0))
  expect not is_looking_back(painter)
  painter.move_to(pose(10.0, 10.1, 0.0), four_off)
  expect not is_looking_back(painter)
}

test "a look-ahead goes round a circle once, however long it is" {
  direction = each(1.0, -1.0)
  var painter = square_job(20.0, Boom.even(4.0, 1), pose(10.0 - 6.0 * direction, 10.0, 0.0))
  painter.move_to(turned(painter.pose, Point { x: 10.0, y: 10.0 }, 10.0 * direction), [false])
  laps = each(0.5, 0.9, 1.0, 1.1, 2.0, 1e9)
  ground = painter.ground_ahead(LookAhead { length: laps * 12.0 * pi })[0]
  expect (painter.area_of(ground.untreated) - min(laps, 1.0) * pi * (64.0 - 16.0)).abs() < 0.5
}

test "ground that a section would pass over twice is counted twice" {
  var painter = square_job(20.0, Boom.even(4.0, 1), pose(10.0, 10.0, 0.0))
  painter.move_to(pose(10.0, 10.0, 10.0), [false])
  ground = painter.ground_ahead(LookAhead { length: 100.0 })[0]
  expect (painter.area_of(ground.untreated) - 2.0 * pi * 4.0).abs() < 0.5
}

test "a look-ahead is at least one cell long" {
  painter = job_treated_behind()
  expect painter.ground_ahead(LookAhead { length: each(0.0, 0.04, 0.1) })
    == [GroundAhead { untreated: 20 }; 4]
}

test "a strip with no cell's centre in it takes after the cell under its far end" {
  // Only the cell from (5, 5) to (6, 6) is treated, and the one two north of it is a hole.
  field = Field.new(rectangle(0.0, 0.0, 9.0, 9.0), [rectangle(5.0, 7.0, 6.0, 8.0)], cell_size: 1.0)
  var painter = Painter.new(field, Boom.even(0.2, 1), pose(5.5, 5.0, 0.0))
  painter.move_to(pose(5.5, 6.0, 0.0), [true])

  (x, y, wanted) = each(
    (5.2, 5.1, GroundAhead { treated: 1 }),
    (5.95, 5.9, GroundAhead { treated: 1 }),
    (4.95, 5.5, GroundAhead { untreated: 1 }),
    (6.05, 5.5, GroundAhead { untreated: 1 }),
    (5.2, 4.9, GroundAhead { untreated: 1 }),
    (5.2, 6.1, GroundAhead { untreated: 1 }),
    (5.2, 7.5, GroundAhead { outside: 1 }),
    (-0.05, 5.5, GroundAhead { outside: 1 }),
  )

  painter.jump_to(pose(x, y - 2.0, 0.0))
  expect painter.ground_ahead(LookAhead { length: 2.0 }) == [wanted]
  expect painter.sections_wanted(LookAhead { length: 2.0 }) == [wanted.untreated == 1]
}

test "in a turn, a strip with no cell's centre in it takes after the far end of the whole arc" {
  // A circle of 10 m around a cell's corner misses every centre.
  field = Field.new(rectangle(-20.0, -20.0, 20.0, 20.0), cell_size: 1.0)
  var painter = Painter.new(field, Boom.even(0.001, 1), pose(-6.5, 7.0, 0.0))
  painter.move_to(pose(-6.5, 8.0, 0.0), [true])
  painter.jump_to(turned(pose(-10.0, 0.0, 0.0), Point { x: 0.0, y: 0.0 }, -10.0))
  painter.move_to(pose(-10.0, 0.0, 0.0), [false])
  expect painter.ground_ahead(LookAhead { length: 8.5 }) == [GroundAhead { treated: 1 }]
}

test "a radius of exactly 2 m is steered, and one just under is a turn on the spot" {
  (radius, least, most) = each((2.0, 2740, 2810), (1.999, 290, 330))
  (east, north) = each((0.0, 0.0), (5e5, 5e6))
  poses = List.filled_by(126, at => {
    angle = F64(at) / 20.0
    (x, y) = (50.0 - radius * angle.cos(), 100.0 + radius * angle.sin())
    pose(east + x, north + y, angle.to_degrees())
  })

  field = Field.new(rectangle(east, north, east + 100.0, north + 200.0))
  var painter = Painter.new(field, Boom.even(36.0, 12), poses[0])
  for at in 1..poses.size {
    painter.move_to(poses[at], all_off)
    cells = painter.ground_ahead(LookAhead { length: 1.0 })[0].untreated
    if at >= 30 { expect least <= cells <= most }
  }
}
