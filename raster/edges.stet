// Finds where a straight edge crosses each row of cells, with no rounding error.
//
// A cell belongs to a shape if its centre does. A centre that's exactly on an edge belongs to the
// shape to the east of it, or to the north if the edge is level. The answer doesn't depend on which
// way the edge runs, so two shapes that share an edge give each cell along it to just one of them.
import ./cells { Cell }

part proofs/edges

// Points are in 1024ths of a cell, and cell (column, row) has its centre at (column, row) * 1024.
const unit_shift = 10
pub const units_per_cell = 1 << unit_shift

// The limit keeps the product of two differences of coordinates within an Int.
pub const max_coordinate = 1 << 30

pub type Coordinate = Int where -max_coordinate <= it <= max_coordinate
pub data GridPoint { x: Coordinate, y: Coordinate }

pub type Edge { pub readonly south: GridPoint, pub readonly north: GridPoint }
  claim @south.y <= @north.y

// Whether the edge between `a` and `b` crosses a cell's row, at the cell's centre or west of it.
pub spec fn passes_west(a: GridPoint, b: GridPoint, cell: Cell) -> Bool {
  (x, y) = (cell.column * units_per_cell, cell.row * units_per_cell)
  (a.y <= y < b.y and leftness(a, b, x, y) <= 0) or (b.y <= y < a.y and leftness(a, b, x, y) >= 0)
}

// Positive if (x, y) is to the left of the line from `a` through `b`, and 0 if it's on it.
pub spec fn leftness(a: GridPoint, b: GridPoint, x: Int, y: Int) -> Int {
  (b.x - a.x) * (y - a.y) - (b.y - a.y) * (x - a.x)
}

pub inline fn Edge.between(a: GridPoint, b: GridPoint) -> Edge {
  if a.y <= b.y { Edge { south: a, north: b } } else { Edge { south: b, north: a } }
}

// The edge crosses the rows in `first_row()..end_row()`.
pub inline fn Edge.first_row(self) -> Int { first_cell_from(@south.y) }
pub inline fn Edge.end_row(self) -> Int { first_cell_from(@north.y) }

inline fn first_cell_from(at: Coordinate) -> Int { (at + units_per_cell - 1) >> unit_shift }

// Calls `visit` with each row in `from..to`, and the first column there whose centre is on the edge
// or east of it.
pub inline fn Edge.each_crossing(self, from: Int, to: Int, visit: fn(Int, Int)) {
  require @first_row() <= from < to <= @end_row()

  run = @north.x - @south.x
  rise = @north.y - @south.y

  // The crossing is at `column - slack / divisor` cells, and `0 <= slack < divisor`.
  divisor = rise * units_per_cell
  dividend = @south.x * rise + (from * units_per_cell - @south.y) * run
  var column = dividend.ceil_div(divisor)
  var slack = column * divisor - dividend

  // From one row to the next it moves `step + extra / divisor` cells.
  step = run.floor_div(rise)
  extra = (run - step * rise) * units_per_cell
  for row in from..to {
    invariant 0 <= slack < divisor
    invariant column * divisor - slack == @south.x * rise + (row * units_per_cell - @south.y) * run

    prove column == @crossing(row) by { unfold @crossing(row) }
    visit(row, column)
    carries = slack < extra
    column += step + Int(carries)
    slack += (if carries { divisor } else { 0 }) - extra
  }
}
