import coverage { Boom, Field, Painter, Point, Pose, Totals }
import math { pi }
import random
import ../ground/shapes { rectangle }
import ./driving { ahead_of, four_off, four_on, pose, square_job, treatment, turned }

test "passes side by side treat a field exactly once" {
  // The second offset puts the seams exactly on the cells' centres.
  offset = each(0.0, 0.05, 0.013)
  var painter = square_job(20.0, Boom.even(6.0, 4), pose(0.0, 0.0, 0.0))
  for pass in 0..4 {
    x = 2.0 + offset + 6.0 * F64(pass)
    painter.jump_to(if pass % 2 == 0 { pose(x, -1.0, 0.0) } else { pose(x, 21.0, 180.0) })
    for _ in 0..90 { painter.move_to(ahead_of(painter.pose, 0.25), four_on) }
  }

  expect painter.totals() == Totals { field: 40_000, untreated: 0, once: 40_000, repeated: 0 }
}

test "a pass at any heading, in steps of any length, has no gap and no overlap" (
  heading: u16,
  steps: List<u8>,
) {
  // The boom is wider than the field, so any cell that isn't treated once is a fault in a seam.
  start = ahead_of(pose(2.5, 2.5, F64(heading) / 4.0), -4.0)
  var painter = square_job(5.0, Boom.new([3.0, 1.0, 0.7, 3.3]), start)
  for step in steps {
    painter.move_to(ahead_of(painter.pose, F64(step) / 400.0), four_on)
  }

  painter.move_to(ahead_of(painter.pose, 8.0), four_on)
  expect painter.totals().once == 2500
}

test "a section that's off leaves its strip, and a second pass doubles the rest" {
  var painter = square_job(20.0, Boom.even(8.0, 4), pose(10.0, 0.0, 0.0))
  painter.move_to(pose(10.0, 10.0, 0.0), [true, false, true, true])
  expect treatment(painter, 7.0, 5.0) == :once and treatment(painter, 9.0, 5.0) == :untreated
  expect treatment(painter, 7.0, -0.01) is none and treatment(painter, F64.nan(), 1.0) is none

  // Reversing and then going forward again treats some ground three times.
  painter.move_to(pose(10.0, 5.0, 0.0), four_on)
  painter.move_to(pose(10.0, 6.0, 0.0), four_on)
  expect painter.totals() == Totals { field: 40_000, untreated: 33_000, once: 3800, repeated: 3200 }
  expect painter.area_of(3200).is_near(32.0, 1e-9)
}

test "a half turn on the spot treats a disc once, in one move or in many" {
  moves = each(1, 7, 360)
  var painter = square_job(20.0, Boom.even(12.0, 3), pose(10.0, 10.0, 0.0))
  for move in 1..=moves {
    painter.move_to(pose(10.0, 10.0, 180.0 * F64(move) / F64(moves)), [true; 3])
  }

  expect painter.totals().repeated == 0
  expect (painter.area_of(painter.totals().once) - pi * 36.0).abs() < 0.3
}

test "a half turn goes clockwise from a heading that isn't a whole number" {
  // Going clockwise, the left section passes over the ground that was ahead.
  start = pose(10.0, 10.0, 264.4)
  var painter = square_job(20.0, Boom.even(12.0, 2), start)
  painter.move_to(Pose { ..start, heading: 84.4 }, [true, false])
  expect treatment(painter, 7.0, 10.0) == :once and treatment(painter, 13.0, 10.0) == :untreated
}

test "in a tight turn the inner end sweeps backward, and doubles only what it really passes twice" {
  var painter = square_job(20.0, Boom.even(8.0, 4), pose(10.0, 0.0, 0.0))
  painter.move_to(pose(10.0, 10.0, 0.0), four_on)

  // The pivot is in the middle of the third section, 3 m from the boom's right end.
  for _ in 0..30 {
    painter.move_to(turned(painter.pose, Point { x: 11.0, y: 10.0 }, 3.0), four_on)
  }

  totals = painter.totals()
  expect (painter.area_of(totals.repeated) - pi * 9.0 / 4.0).abs() < 0.1
  expect (painter.area_of(totals.once + totals.repeated) - 80.0 - pi * 25.0 / 4.0).abs() < 0.1
}

test "twisted strips leave no gap, and overlap only where the boom moves less than it's rounded" {
  // The boom points east at first, and turns a right angle about a point inside a section.
  moves = each(1, 30, 90, 3600)
  var rng = random.new(each(0..8))
  start = pose(14.0 + rng.float(), 14.0 + rng.float(), 0.0)
  pivot = Point { x: start.x + 9.0 * rng.float(), y: start.y }
  field = Field.new(rectangle(-10.0, -10.0, 40.0, 40.0), cell_size: 0.5)
  var painter = Painter.new(field, Boom.even(24.0, 4), start)
  for move in 1..=moves {
    painter.move_to(turned(start, pivot, 90.0 * F64(move) / F64(moves)), four_on)
  }

  // This near the pivot, the boom goes under a 1024th of a cell in a move.
  blurred = 0.5 / 1024.0 / (pi / 2.0 / F64(moves))
  (left, right) = (12.0 + (pivot.x - start.x), 12.0 - (pivot.x - start.x))
  for row in -20..80 {
    for column in -20..80 {
      (x, y) = (F64(column) / 2.0 + 0.25, F64(row) / 2.0 + 0.25)
      (east, north) = (x - pivot.x, y - pivot.y)
      from_pivot = east.hypot(north)
      reach = if north > 0.0 { left } else { right }
      found = treatment(painter, x, y)
      expect found != :repeated or from_pivot < blurred

      // An arc may be drawn a sixteenth of a cell out, and a straight side a 1024th.
      if (from_pivot - reach).abs() > 0.5 / 16.0 and min(east.abs(), north.abs()) > 0.5 / 1024.0 {
        expect (found != :untreated) == (east * north < 0.0 and from_pivot < reach)
      }
    }
  }
}

test "a full circle closes on itself with no gap and no overlap" {
  (moves, direction) = (each(3, 50, 1000), each(1.0, -1.0))
  centre = Point { x: 10.0, y: 10.0 }
  start = turned(pose(10.0 - 6.0 * direction, 10.0, 0.0), centre, each(0.0, 45.0, 12.3))
  var painter = square_job(20.0, Boom.even(6.0, 4), start)
  for move in 1..=moves {
    painter.move_to(turned(start, centre, direction * 360.0 * F64(move) / F64(moves)), four_on)
  }

  expect painter.totals().repeated == 0
  expect painter.missed_patches().size == 2  // The middle of the ring, and the ground around it.
  expect (painter.area_of(painter.totals().once) - pi * (81.0 - 9.0)).abs() < 0.5
}

test "one move may cross the whole grid, but its arc may not leave it" {
  var painter = square_job(20.0, Boom.even(8.0, 1), pose(-100_000.0, 10.0, 90.0))
  painter.move_to(pose(100_000.0, 10.0, 90.0), [true])
  expect painter.move_to(pose(100_000.0, -20_000.0, 270.0), [true]) fails :too_far
  expect painter.totals() == Totals { field: 40_000, untreated: 24_000, once: 16_000, repeated: 0 }
}

test "an arc that stays on the grid may be longer than the grid is wide" {
  // Half a circle, which passes through the field at its top.
  radius = each(50_000.0, 100_000.0)
  var painter = square_job(20.0, Boom.even(8.0, 1), pose(10.0 - radius, 10.0 - radius, 0.0))
  painter.move_to(pose(10.0 + radius, 10.0 - radius, 180.0), [true])
  expect painter.totals() == Totals { field: 40_000, untreated: 24_000, once: 16_000, repeated: 0 }
}

test "standing still paints nothing" {
  var painter = square_job(20.0, Boom.even(8.0, 4), pose(10.05, 10.05, each(0.0, 45.0, 90.0)))
  painter.move_to(painter.pose, four_on)
  painter.move_to(pose(10.05, 10.05, painter.pose.heading + 360.0), four_on)
  expect painter.totals().untreated == 40_000
}

test "a position that's refused changes nothing" {
  var painter = square_job(20.0, Boom.even(8.0, 4), pose(10.0, 0.0, 0.0))
  sections = each(four_on, four_off)
  expect painter.move_to(pose(10.0, F64.nan(), 0.0), sections) fails :not_finite
  expect painter.move_to(pose(10.0, 5.0, F64.infinity()), sections) fails :not_finite
  expect painter.move_to(pose(10.0, 1e6, 0.0), sections) fails :too_far
  expect painter.jump_to(pose(-1e308, 0.0, 0.0)) fails :too_far
  expect painter.totals().untreated == 40_000
  painter.move_to(pose(10.0, 10.0, 0.0), four_on)
  expect painter.totals().once == 8000
}

test "a pose is refused if either end of the boom is off the grid" {
  // The grid ends 1,048,576 cells from the field's corner, and each end is 4 m from the middle.
  (east, heading) = (each(1.0, -1.0), each(0.0, 180.0))
  (on_grid, off_grid) = (pose(east * 104_853.0, 0.0, heading), pose(east * 104_854.0, 0.0, heading))
  expect square_job(20.0, Boom.even(8.0, 4), off_grid) fails :too_far
  expect square_job(20.0, Boom.even(8.0, 4), pose(0.0, 0.0, F64.nan())) fails :not_finite

  var painter = square_job(20.0, Boom.even(8.0, 4), on_grid)
  expect painter.jump_to(off_grid) fails :too_far
  expect painter.move_to(off_grid, each(four_on, four_off)) fails :too_far
  expect painter.pose == on_grid
}

test "a move with the wrong number of sections is refused, and changes nothing" {
  var painter = square_job(20.0, Boom.even(8.0, 4), pose(10.0, 0.0, 0.0))
  sections = List.filled(each(0, 3, 5), each(true, false))
  expect painter.move_to(pose(10.0, 5.0, 0.0), sections) fails :wrong_section_count
  expect painter.totals().untreated == 40_000 and painter.pose == pose(10.0, 0.0, 0.0)
}

test "any numbers at all are either painted or refused" (x: F64, y: F64, heading: F64) {
  field = Field.new(rectangle(0.0, 0.0, 200.0, 200.0), cell_size: 10.0)
  var painter = Painter.new(field, Boom.even(40.0, 1), pose(100.0, 100.0, 0.0))
  painter.move_to(pose(x, y, heading), [true]) catch _ { expect painter.totals().untreated == 400 }
  totals = painter.totals()
  expect totals.untreated >= 0 and totals.once >= 0 and totals.repeated >= 0
}

test "tiles are allocated only where the boom has been" {
  var painter = square_job(500.0, Boom.even(8.0, 4), pose(10.0, 0.0, 0.0))
  before = painter.tile_bytes()
  painter.move_to(pose(10.0, 6.0, 0.0), four_on)
  expect 0 < painter.tile_bytes() - before < 2000
}
