// Whether a cell's centre is on the line from `a` north to `b`, or east of it.
fn is_east(a: GridPoint, b: GridPoint, column: Int, row: Int) -> Bool {
  i128(column * 1024 - a.x) * i128(b.y - a.y) >= i128(row * 1024 - a.y) * i128(b.x - a.x)
}

fn check_crossings(a: GridPoint, b: GridPoint, skipped: Int) {
  edge = Edge.between(a, b)
  (south, north) = if a.y < b.y { (a, b) } else { (b, a) }
  expect (edge.first_row() - 1) * 1024 < south.y <= edge.first_row() * 1024
  expect (edge.end_row() - 1) * 1024 < north.y <= edge.end_row() * 1024
  rows = edge.end_row() - edge.first_row()
  if rows == 0 { return }

  from = edge.first_row() + skipped % rows
  to = min(from + 100, edge.end_row())
  var found = List<(Int, Int)>()
  edge.each_crossing(from, to, (row, column) => found.push((row, column)))
  expect found.size == to - from
  for index, (row, column) in found {
    expect row == from + index
    expect is_east(south, north, column, row) and not is_east(south, north, column - 1, row)
  }
}

test "each crossing is exact" (a: GridPoint, b: GridPoint, skipped: u32) {
  check_crossings(a, b, skipped)
}

test "the longest edges don't overflow" {
  a = GridPoint { x: each(-max_coordinate, max_coordinate), y: -max_coordinate }
  b = GridPoint {
    x: each(-max_coordinate, max_coordinate - 1, max_coordinate),
    y: each(1 - max_coordinate, max_coordinate),
  }

  check_crossings(a, b, each(0, 1 << 20, (1 << 21) - 1))
}
