import coverage { Boom, Field, Painter, Patch, Point }
import ../ground/shapes { rectangle }
import ./driving { pose }

// Drives north through a field 100 m wide and 80 m long, with a 20 m boom, once at each x.
fn passes_at(xs: [F64]) -> Painter {
  field = Field.new(rectangle(1000.0, 2000.0, 1100.0, 2080.0), cell_size: 0.5)
  var painter = Painter.new(field, Boom.even(20.0, 1), pose(1000.0, 2000.0, 0.0))
  for x in xs {
    painter.jump_to(pose(x, 1990.0, 0.0))
    painter.move_to(pose(x, 2090.0, 0.0), [true])
  }

  painter
}

fn stripe(west: F64, east: F64) -> Patch {
  Patch {
    cells: ((east - west) * 320.0).to_int() else panic("a stripe is small"),
    area: (east - west) * 80.0,
    south_west: Point { x: west, y: 2000.0 },
    north_east: Point { x: east, y: 2080.0 },
    inside: Point { x: west + 0.25, y: 2000.25 },
  }
}

test "wide passes leave a missed stripe and close ones a doubled stripe, largest first" {
  painter = passes_at([1010.0, 1031.0, 1049.0, 1069.0])
  expect painter.missed_patches() == [stripe(1079.0, 1100.0), stripe(1020.0, 1021.0)]
  expect painter.doubled_patches() == [stripe(1039.0, 1041.0)]
  expect painter.missed_patches(min_area: 80.0).size == 2
  expect painter.missed_patches(min_area: 80.1).size == 1
}

test "an untouched field is one missed patch, and a perfect job has none" {
  expect passes_at([]).missed_patches() == [stripe(1000.0, 1100.0)]
  perfect = passes_at([1010.0, 1030.0, 1050.0, 1070.0, 1090.0])
  expect perfect.missed_patches().is_empty() and perfect.doubled_patches().is_empty()
}

test "a least area that isn't a number is refused" {
  painter = passes_at([1010.0, 1020.0])
  expect painter.missed_patches(min_area: F64.nan()) fails :bad_min_area
  expect painter.doubled_patches(min_area: F64.nan()) fails :bad_min_area
  expect painter.missed_patches(min_area: -1.0) == painter.missed_patches()
  expect painter.missed_patches(min_area: F64.infinity()).is_empty()
}

test "small doubled patches can be left out too" {
  painter = passes_at([1010.0, 1029.0, 1046.0])
  (wide, narrow) = (stripe(1036.0, 1039.0), stripe(1019.0, 1020.0))
  expect painter.doubled_patches() == [wide, narrow]
  expect painter.doubled_patches(min_area: 80.0) == [wide, narrow]
  expect painter.doubled_patches(min_area: 80.1) == [wide]
  expect painter.doubled_patches(min_area: 240.1).is_empty()
}

test "patches of equal size are listed from south to north, and then from west to east" {
  var painter = passes_at([])
  for (x, y) in [(1015.0, 2050.0), (1080.0, 2010.0), (1050.0, 2050.0), (1040.0, 2010.0)] {
    painter.jump_to(pose(x, y, 0.0))
    painter.move_to(pose(x, y + 5.0, 0.0), [true])
    painter.move_to(pose(x, y, 0.0), [true])
  }

  expect painter.doubled_patches().map(patch => (patch.south_west.x, patch.south_west.y))
    == [(1030.0, 2010.0), (1070.0, 2010.0), (1005.0, 2050.0), (1040.0, 2050.0)]
}
