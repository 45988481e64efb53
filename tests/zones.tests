// A zone that's marked during a job is outside the field from then on.
import coverage { Boom, Field, LookAhead, Painter, Point, Problem, Timing, Totals }
import ../ground/shapes { rectangle }
import ./driving { all_off, all_on, pose, treatment, wide_job }
import ./timed { go_north, on_from_tick_20, once_and_repeated, slow_opening, timed_job }

const wet_patch = rectangle(20.0, 100.0, 80.0, 120.0)

fn missed_areas(painter: Painter) -> List<F64> {
  painter.missed_patches().map(patch => patch.area.round())
}

test "a zone is outside the field, and in no missed patch" {
  var painter = wide_job()
  painter.mark_zone(wet_patch)
  expect painter.totals() == Totals { field: 1_880_000, untreated: 1_880_000, once: 0, repeated: 0 }
  expect missed_areas(painter) == [18_800.0]
  expect treatment(painter, 50.0, 110.0) is none
}

test "a move across a zone paints only the ground on either side" {
  var painter = wide_job()
  painter.move_to(pose(50.0, 60.0, 0.0), all_on)
  painter.mark_zone(wet_patch)
  expect painter.totals()
    == Totals { field: 1_880_000, untreated: 1_700_000, once: 180_000, repeated: 0 }

  painter.move_to(pose(50.0, 150.0, 0.0), all_on)
  expect painter.totals()
    == Totals { field: 1_880_000, untreated: 1_448_000, once: 432_000, repeated: 0 }
}

test "the next look-ahead sees a zone" {
  var painter = wide_job()
  look = LookAhead { length: 1.0 }
  painter.jump_to(pose(50.0, 100.0, 0.0))
  expect painter.sections_wanted(look) == all_on
  painter.mark_zone(rectangle(50.0, 100.0, 80.0, 120.0))
  expect painter.sections_wanted(look) == List.filled_by(12, section => section < 6)
}

test "a zone may overlap a hole, another zone and the boundary, or miss the field" {
  field = Field.new(rectangle(0.0, 0.0, 100.0, 200.0), [rectangle(20.0, 100.0, 80.0, 102.0)])
  var painter = Painter.new(field, Boom.even(36.0, 12), pose(50.0, 10.0, 0.0))
  expect painter.totals().field == 1_988_000

  zone = rectangle(70.0, 90.0, 110.0, 110.0)
  painter.mark_zone(zone)
  (totals, bytes) = (painter.totals(), painter.tile_bytes())
  expect totals.field == 1_930_000

  painter.mark_zone(
    each(
      zone,
      rectangle(200.0, 0.0, 210.0, 10.0),
      rectangle(0.0, -100_000.0, 100.0, 0.0),
      rectangle(-100_000.0, 200.0, 100_000.0, 100_000.0),
      rectangle(30.0, 100.0, 40.0, 102.0),
      rectangle(30.0, 30.0, 30.0, 40.0),
    )
  )

  expect painter.totals() == totals and painter.tile_bytes() == bytes
}

test "a zone may cut the field in two" {
  var painter = wide_job()
  painter.mark_zone(rectangle(-10.0, 100.0, 110.0, 102.0))
  expect missed_areas(painter) == [10_000.0, 9_800.0]
}

test "timed driving goes on, and commands the sections off for a zone" {
  var painter = on_from_tick_20(slow_opening)
  var answers = go_north(edit painter, 20, 100)
  painter.mark_zone(wet_patch)
  answers += go_north(edit painter, 101, 300)
  for at, answer in answers {
    expect answer == if 175 <= 20 + at < 207 { all_off } else { all_on }
  }

  expect painter.totals().field == 1_880_000 and once_and_repeated(painter) == (408_960, 0)
}

test "bad corners are refused as a hole's are, and so is a zone over the whole field" {
  (corners, problem) = each<(List<Point>, Problem)>(
    (copy wet_patch[..2], :too_few_corners),
    (rectangle(0.0, 0.0, F64.nan(), 10.0), :not_finite),
    (rectangle(0.0, 0.0, 200_000.0, 10.0), :too_far),
    (rectangle(-10.0, -10.0, 110.0, 210.0), :empty_field),
    (rectangle(-100_000.0, -100_000.0, 100_000.0, 100_000.0), :empty_field),
  )

  var painter = wide_job()
  expect refusal(() => painter.mark_zone(corners)) == problem
  expect refusal(() => { _ = Field.new(rectangle(0.0, 0.0, 100.0, 200.0), [corners]) }) == problem
  expect painter.totals() == Totals { field: 2_000_000, untreated: 2_000_000, once: 0, repeated: 0 }
}

fn refusal(call: fn() fails Problem) -> Problem? {
  call() catch problem { return problem }
  none
}

test "zones may leave one cell, but can't take the last" {
  var painter = wide_job()
  painter.move_to(pose(50.0, 60.0, 0.0), all_on)
  painter.mark_zone(rectangle(0.0, 0.1, 100.0, 200.0))
  painter.mark_zone(rectangle(0.1, 0.0, 100.0, 200.0))
  expect painter.mark_zone(rectangle(0.0, 0.0, 1.0, 1.0)) fails :empty_field
  expect painter.totals() == Totals { field: 1, untreated: 1, once: 0, repeated: 0 }
}

test "treated and doubled ground in a zone leaves its own count" {
  var painter = wide_job()
  painter.move_to(pose(50.0, 110.0, 0.0), all_on)
  painter.move_to(pose(50.0, 95.0, 0.0), all_on)
  painter.move_to(pose(50.0, 110.0, 0.0), all_off)
  painter.move_to(pose(50.0, 112.0, 0.0), all_on)
  expect painter.totals()
    == Totals { field: 2_000_000, untreated: 1_632_800, once: 313_200, repeated: 54_000 }

  // The wet patch has 76,800 untreated cells, 7,200 treated once and 36,000 repeated.
  painter.mark_zone(wet_patch)
  expect painter.totals()
    == Totals { field: 1_880_000, untreated: 1_556_000, once: 306_000, repeated: 18_000 }
  expect painter.doubled_patches().map(patch => patch.cells) == [18_000]
  expect treatment(painter, 50.0, each(105.0, 111.0, 115.0)) is none
}

// It takes half of the sixth section's width, and half of the seventh's.
const nest = rectangle(48.5, 100.0, 51.5, 103.0)

test "a zone that takes half of a section's width is spread over" {
  var painter = timed_job(slow_opening)
  painter.mark_zone(nest)
  painter.set_master(true, 0.0)
  answers = go_north(edit painter, 1, 300)
  expect answers.all(answer => answer == all_on)
  expect painter.totals().field == 1_999_100 and once_and_repeated(painter) == (514_980, 0)
}

test "with an outside limit of 0, a small zone switches off just the sections that touch it" {
  var painter = timed_job(Timing { ..slow_opening, outside_limit: 0 })
  painter.mark_zone(nest)
  painter.set_master(true, 0.0)
  answers = go_north(edit painter, 1, 300)
  for at, answer in answers {
    expect answer == List.filled_by(12, section => 1 + at != 174 or section is not 5 | 6)
  }
}
