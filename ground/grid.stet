// How cells lie on the ground.
import ../raster/edges { GridPoint, max_coordinate, units_per_cell }
import ./problem { Problem }

// Metres east and north on a flat map, such as a UTM zone.
pub data Point { x: F64, y: F64 }

// Cell (0, 0) has its south-west corner at `origin`.
pub data Grid { origin: Point, cell_size: F64 }

pub fn Point.is_finite(self) -> Bool { @x.is_finite() and @y.is_finite() }

// The nearest point that the grid can hold. This is the only rounding in painting.
pub inline fn Grid.snap(self, point: Point) -> GridPoint {
  GridPoint { x: @units(point.x - @origin.x), y: @units(point.y - @origin.y) }
}

inline fn Grid.units(self, metres: F64) -> Int {
  units = ((metres / @cell_size - 0.5) * F64(units_per_cell)).round_half_even()
  units.to_int(-max_coordinate, max_coordinate) else fail Problem.too_far
}

// The column and row of the cell under a point, or none if that's off the grid.
pub fn Grid.cell_at(self, point: Point) -> (Int, Int)? {
  column = try ((point.x - @origin.x) / @cell_size).floor().to_int()
  row = try ((point.y - @origin.y) / @cell_size).floor().to_int()
  (column, row)
}

// The point that's some number of cells east and north of the origin.
pub fn Grid.point_at(self, columns: F64, rows: F64) -> Point {
  Point { x: @origin.x + columns * @cell_size, y: @origin.y + rows * @cell_size }
}

// In square metres.
pub fn Grid.area_of(self, cells: Int) -> F64 { F64(cells) * @cell_size * @cell_size }
