// A field's cells, and how they lie on the ground.
import ../raster/edges { GridPoint, max_coordinate, units_per_cell }
import ../raster/outline
import ../raster/tiles { Bitmap }
import ./problem { Problem }

// A field may take up half of the grid's range, which leaves room to drive around it.
const max_cells_across = max_coordinate / units_per_cell / 2

// Metres east and north on a flat map, such as a UTM zone.
pub data Point { x: F64, y: F64 }

// Cell (0, 0) has its south-west corner at `origin`.
pub data Grid { origin: Point, cell_size: F64 }

pub type Field { pub readonly grid: Grid, pub readonly cells: Bitmap }

// The corners may go either way round, and the last needn't repeat the first. Holes, such as ponds,
// may overlap each other and the boundary.
pub fn Field.new(boundary: [Point], holes: [List<Point>] = [], cell_size: F64 = 0.1) -> Field {
  if not (cell_size > 0.0 and cell_size.is_finite()) { fail Problem.bad_cell_size }
  check_ring(boundary)
  for hole in holes { check_ring(hole) }

  var low = boundary[0], high = boundary[0]
  for corner in boundary {
    low = Point { x: min(low.x, corner.x), y: min(low.y, corner.y) }
    high = Point { x: max(high.x, corner.x), y: max(high.y, corner.y) }
  }

  across = max(high.x - low.x, high.y - low.y) / cell_size
  if across > F64(max_cells_across) { fail Problem.field_too_large }

  grid = Grid { origin: low, cell_size }
  var rings: List<List<GridPoint>> = [boundary.map(corner => grid.snap(corner))]
  for hole in holes { rings.push(hole.map(corner => grid.snap(corner))) }
  cells = outline.fill(rings)
  if cells.count == 0 { fail Problem.empty_field }
  Field { grid, cells }
}

fn check_ring(corners: [Point]) {
  if corners.size < 3 { fail Problem.too_few_corners }
  if not corners.all(corner => corner.is_finite()) { fail Problem.not_finite }
}

pub fn Point.is_finite(self) -> Bool { @x.is_finite() and @y.is_finite() }

// The nearest point that the grid can hold. This is the only rounding in painting.
pub inline fn Grid.snap(self, point: Point) -> GridPoint {
  GridPoint { x: @units(point.x - @origin.x), y: @units(point.y - @origin.y) }
}

inline fn Grid.units(self, metres: F64) -> Int {
  units = ((metres / @cell_size - 0.5) * F64(units_per_cell)).round_half_even()
  units.to_int(-max_coordinate, max_coordinate) else fail Problem.too_far
}

// The column and row of the cell under a point, or none if that's off the grid.
pub fn Grid.cell_at(self, point: Point) -> (Int, Int)? {
  column = try ((point.x - @origin.x) / @cell_size).floor().to_int()
  row = try ((point.y - @origin.y) / @cell_size).floor().to_int()
  (column, row)
}

// In square metres.
pub fn Grid.area_of(self, cells: Int) -> F64 { F64(cells) * @cell_size * @cell_size }
