// Turns a boundary into the cells of a field.
import ./ground/grid { Grid, Point }
import ./ground/problem { Problem }
import ./raster/edges { GridPoint, max_coordinate, units_per_cell }
import ./raster/outline
import ./raster/tiles { Bitmap }

// A field may take up half of the grid's range, which leaves room to drive around it.
const max_cells_across = max_coordinate / units_per_cell / 2

pub type Field { internal grid: Grid, internal cells: Bitmap }

// The corners may go either way round, and the last needn't repeat the first. Holes, such as ponds,
// may overlap each other and the boundary.
pub fn Field.new(boundary: [Point], holes: [List<Point>] = [], cell_size: F64 = 0.1) -> Field
    fails Problem {
  if not (cell_size > 0.0 and cell_size.is_finite()) { fail Problem.bad_cell_size }
  check_ring(boundary)
  for hole in holes { check_ring(hole) }

  var low = boundary[0], high = boundary[0]
  for corner in boundary {
    low = Point { x: min(low.x, corner.x), y: min(low.y, corner.y) }
    high = Point { x: max(high.x, corner.x), y: max(high.y, corner.y) }
  }

  across = max(high.x - low.x, high.y - low.y) / cell_size
  if across > F64(max_cells_across) { fail Problem.field_too_large }

  grid = Grid { origin: low, cell_size }
  var rings: List<List<GridPoint>> = [boundary.map(corner => grid.snap(corner))]
  for hole in holes { rings.push(hole.map(corner => grid.snap(corner))) }
  cells = outline.fill(rings)
  if cells.count == 0 { fail Problem.empty_field }
  Field { grid, cells }
}

// The field's cells that a hole with these corners would take in. It fails as `Field.new` would
// with that hole.
internal fn Field.zone(self, corners: [Point]) -> Bitmap fails Problem {
  claim if succeeds { result.is_within(@cells) and result.count < @cells.count }

  check_ring(corners)
  zone = outline.fill_within(corners.map(corner => @grid.snap(corner)), @cells)
  if zone.count == @cells.count { fail Problem.empty_field }
  zone
}

fn check_ring(corners: [Point]) {
  if corners.size < 3 { fail Problem.too_few_corners }
  if not corners.all(corner => corner.is_finite()) { fail Problem.not_finite }
}
