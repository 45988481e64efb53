import coverage { Boom, Field, GroundAhead, LookAhead, Painter, Point }
import random
import ../ground/shapes { rectangle }
import ./driving { ahead_of, degrees_per_metre, four_off, four_on, pose, square_job, turned }

const strict = LookAhead { length: 1.0, treated_limit: 0 }

// Treats x from 2 to 10, for the whole length of the field.
fn job_with_one_pass() -> Painter {
  var painter = square_job(20.0, Boom.even(8.0, 4), pose(6.0, 0.0, 0.0))
  painter.move_to(pose(6.0, 20.0, 0.0), four_on)
  painter
}

test "a section is on at the limit, and off above it" {
  var painter = job_with_one_pass()
  painter.jump_to(pose(11.4, 5.0, 0.0))
  expect painter.ground_ahead(strict)[1] == GroundAhead { untreated: 140, treated: 60 }
  expect painter.sections_wanted(LookAhead { length: 1.0, treated_limit: 30 })
    == [false, true, true, true]
  expect painter.sections_wanted(LookAhead { length: 1.0, treated_limit: 29 })
    == [false, false, true, true]
  expect painter.sections_wanted(LookAhead { length: 1.0, treated_limit: 100 }) == four_on
}

test "both limits are a half unless they're chosen" {
  var painter = job_with_one_pass()
  look = LookAhead { length: 1.0 }
  expect look.skip == 0.0 and look.treated_limit == 50 and look.outside_limit == 50

  // The second section has half of its ground treated or outside, and then a little more.
  x = each(11.0, 1.0)
  painter.jump_to(pose(x, 5.0, 0.0))
  expect painter.sections_wanted(look)[1]
  painter.jump_to(pose(x - 0.1, 5.0, 0.0))
  expect not painter.sections_wanted(look)[1]
}

test "skip moves the ground ahead, so that a slow gate shuts and opens in time" {
  var painter = job_with_one_pass()
  slow = LookAhead { length: 0.5, skip: 2.0 }
  painter.jump_to(pose(11.0, 10.0, 270.0))
  expect painter.sections_wanted(LookAhead { length: 0.5 }) == four_on
  expect painter.sections_wanted(slow) == four_off
  painter.jump_to(pose(9.0, 10.0, 90.0))
  expect painter.sections_wanted(slow) == four_on
}

test "a section is off when too much of its ground is outside the field" {
  painter = square_job(20.0, Boom.even(8.0, 4), pose(0.8, 5.0, 0.0))
  expect painter.ground_ahead(strict)[1] == GroundAhead { untreated: 80, outside: 120 }
  expect painter.sections_wanted(strict) == [false, false, true, true]
  expect painter.sections_wanted(LookAhead { ..strict, outside_limit: each(60, 100) })
    == [false, true, true, true]
}

test "a section never switches off for its own trail or its neighbour's" (
  heading: u16,
  steps: List<u8>,
) {
  var painter = square_job(20.0, Boom.even(8.0, 4), pose(10.0, 10.0, F64(heading) / 4.0))
  for step in steps.first_items(10) {
    painter.move_to(ahead_of(painter.pose, F64(step) / 1000.0), four_on)
    expect painter.sections_wanted(strict) == four_on
  }
}

test "in a steady turn, the ground ahead is the ground that's painted next" {
  // At the smaller radii the inner end of the boom goes backward.
  radius = each(0.0, 1.0, -3.0, 6.0, -12.0)
  var painter = job_with_one_pass()
  painter.jump_to(pose(11.013, 8.027, 0.0))
  pivot = Point { x: 11.013 + radius, y: 8.027 }
  degrees = degrees_per_metre(radius)
  painter.move_to(turned(painter.pose, pivot, degrees), four_off)

  section = each(0..4)
  ground = painter.ground_ahead(strict)[section]
  painter.move_to(turned(painter.pose, pivot, degrees), List.filled_by(4, at => at == section))
  totals = painter.totals()
  expect ground.untreated + ground.treated > 0
  expect ground.treated == totals.repeated and ground.untreated == 24_000 - totals.untreated
}

test "when reversing, the ground ahead is behind the machine" {
  var painter = job_with_one_pass()
  painter.jump_to(pose(11.0, 10.0, 90.0))
  expect painter.sections_wanted(strict) == four_on
  painter.move_to(pose(10.2, 10.0, 90.0), four_off)
  expect painter.sections_wanted(strict) == four_off
}

test "noise while standing doesn't turn the look-ahead round" {
  var painter = square_job(20.0, Boom.even(8.0, 4), pose(10.0, 0.0, 0.0)), rng = random.new(1)
  painter.move_to(pose(10.0, 10.0, 0.0), four_on)
  for _ in 0..50 {
    noisy = pose(9.98 + rng.float() * 0.04, 9.98 + rng.float() * 0.04, rng.float() - 0.5)
    painter.move_to(noisy, four_off)
    expect painter.sections_wanted(LookAhead { length: 1.0 }) == four_on
  }
}

test "sections narrower than a cell, and a length of zero, don't flicker" {
  field = Field.new(rectangle(0.0, 0.0, 40.0, 40.0), cell_size: 1.0)
  start = pose(20.0, 20.0, each(0.0, 17.0, 45.0, 200.0))
  var painter = Painter.new(field, Boom.even(1.0, 4), start)
  for _ in 0..40 {
    expect painter.sections_wanted(LookAhead { length: 0.0, treated_limit: 0 }) == four_on
    painter.move_to(ahead_of(painter.pose, 0.3), four_on)
  }
}

test "following the advice across an earlier pass doubles little and misses little" {
  var painter = square_job(40.0, Boom.even(12.0, 24), pose(20.0, 0.0, 0.0))
  painter.move_to(pose(20.0, 40.0, 0.0), [true; 24])
  painter.jump_to(ahead_of(pose(20.0, 20.0, 60.0), -15.0))
  var always_on = copy painter
  for _ in 0..120 {
    next = ahead_of(painter.pose, 0.25)
    painter.move_to(next, painter.sections_wanted(LookAhead { length: 0.25 }))
    always_on.move_to(next, [true; 24])
  }

  expect always_on.totals().repeated > 16_000 and painter.totals().repeated < 200
  expect painter.totals().untreated - always_on.totals().untreated < 200
}

test "a look-ahead that makes no sense is refused" {
  painter = job_with_one_pass()
  bad = each(-1.0, F64.nan(), F64.infinity())
  expect painter.sections_wanted(LookAhead { length: bad }) fails :bad_look_ahead
  expect painter.sections_wanted(LookAhead { length: 1.0, skip: bad }) fails :bad_look_ahead
  expect painter.sections_wanted(LookAhead { length: each(1e6, 1e308) }) fails :too_far
  expect painter.sections_wanted(LookAhead { length: 1.0, skip: 1e308 }) fails :too_far
}

test "a slow gate shuts in time in a tight turn too" {
  // The east half of the field is treated, and a 36 m boom turns towards it on a radius of 8 m.
  var painter = square_job(60.0, Boom.even(36.0, 4), pose(48.0, 0.0, 0.0))
  painter.move_to(pose(48.0, 60.0, 0.0), four_on)
  (pivot, at_edge) = (Point { x: 30.0, y: 30.0 }, pose(30.0, 38.0, 90.0))
  painter.jump_to(turned(at_edge, pivot, -5.0 * degrees_per_metre(8.0)))
  painter.move_to(turned(at_edge, pivot, -4.0 * degrees_per_metre(8.0)), four_off)

  // It has 4 m to go, and the outer section is the first.
  expect painter.sections_wanted(LookAhead { length: 0.5, skip: 3.4 })[0]
  expect not painter.sections_wanted(LookAhead { length: 0.5, skip: 4.1 })[0]
}
