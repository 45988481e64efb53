import random
import tasks
import ./ground/shapes { rectangle }

fn Field.has(self, x: F64, y: F64) -> Bool {
  @grid.cell_at(Point { x, y }) is some((column, row)) and @cells.has(column, row)
}

test "a rectangle has its exact area, either way round, and at UTM coordinates" {
  (x, y) = each((0.0, 0.0), (-12.3, -4.56), (512_345.67, 5_812_345.89))
  corners = rectangle(x, y, x + 30.0, y + 20.0)
  field = Field.new(each(corners, corners.reversed(), corners + [corners[0]], corners + corners))
  expect field.cells.count == 300 * 200
  expect field.grid.area_of(field.cells.count).is_near(600.0, 1e-9)
  expect field.has(x + 0.01, y + 0.01) and field.has(x + 29.99, y + 19.99)
  expect not field.has(x - 0.01, y + 1.0) and not field.has(x + 1.0, y + 20.01)
}

test "holes may overlap each other and the boundary" {
  holes: List<List<Point>> = [
    rectangle(2.0, 2.0, 5.0, 5.0),
    rectangle(4.0, 4.0, 6.0, 6.0).reversed(),
    rectangle(9.0, -5.0, 15.0, 15.0),
  ]

  field = Field.new(rectangle(0.0, 0.0, 10.0, 10.0), holes, cell_size: 1.0)
  expect field.cells.count == 100 - 9 - 3 - 10
  expect not field.has(4.5, 4.5)
}

test "a field that makes no sense is refused" {
  square = rectangle(0.0, 0.0, 10.0, 10.0)
  expect Field.new(
    square,
    cell_size: each(0.0, -1.0, F64.nan(), F64.infinity()),
  ) fails :bad_cell_size
  expect Field.new(square[..2]) fails :too_few_corners
  expect Field.new(square, [[]]) fails :too_few_corners
  expect Field.new(rectangle(0.0, 0.0, F64.nan(), 1.0)) fails :not_finite
  expect Field.new(square, [rectangle(0.0, 0.0, 1.0, F64.infinity())]) fails :not_finite
  expect Field.new(rectangle(0.0, 0.0, 10.0, 0.0)) fails :empty_field
  expect Field.new(square, [square]) fails :empty_field
  expect Field.new(square, [rectangle(0.0, 0.0, 1e9, 1.0)]) fails :too_far
}

test "a field may be 524,288 cells across, and no more" {
  expect Field.new(rectangle(0.0, 0.0, 524_288.0, 1.0), cell_size: 1.0).cells.count == 524_288
  expect Field.new(rectangle(0.0, 0.0, 1.0, 524_289.0), cell_size: 1.0) fails :field_too_large
  expect Field.new(rectangle(-1e308, 0.0, 1e308, 1.0)) fails :field_too_large
}

test "a boundary that zigzags doesn't fill the memory" {
  // 400 corners, which go up and down a field that's 40 m wide and 500 m long.
  corners = List.filled_by(400, at => Point { x: F64(at) / 10.0, y: F64(at % 2) * 500.0 })
  field = tasks.isolated(limits: tasks.Limits { memory: 8 << 20 }, () => Field.new(corners))
  expect field.cells.bytes() < 1 << 20
}

test "a field takes memory for its corners and its tiles, and not for each row of each side" {
  var rng = random.new(each(0..3))
  (boundary_corners, hole_corners, holes) = each((300, 0, 0), (0, 300, 1), (0, 3, 100))
  boundary = rectangle(-0.1, 0.0, 6.1, 1000.0) + scattered(edit rng, boundary_corners)
  ponds = List.filled_by(holes, _ => scattered(edit rng, hole_corners))

  // The tiles of a field this size come to 100 kB at most.
  limits = tasks.Limits { memory: 300_000 + 5000 * (boundary_corners + hole_corners * holes) }
  expect tasks.isolated(limits, () => Field.new(boundary, ponds)).cells.count > 0
}

// Corners anywhere in a field that's 6 m wide and 1 km long.
fn scattered(edit rng: random.Rng, corners: Int) -> List<Point> {
  List.filled_by(corners, _ => Point { x: 6.0 * rng.float(), y: 1000.0 * rng.float() })
}
