part of edges

// The first column of a row whose centre is on the edge or east of it.
pub spec fn Edge.crossing(self, row: Int) -> Int {
  opaque

  rise = @north.y - @south.y
  if rise == 0 { 0 } else { @dividend(row).ceil_div(rise * units_per_cell) }
}

// Where the edge crosses a row, times how far it rises.
spec fn Edge.dividend(self, row: Int) -> Int {
  @south.x * (@north.y - @south.y) + (row * units_per_cell - @south.y) * (@north.x - @south.x)
}

// Whichever way an edge runs, it passes west of just the cells from its crossing on.
pub proof fn crossing_is_exact(a: GridPoint, b: GridPoint, cell: Cell) {
  spec (column, row) = (cell.column, cell.row)
  spec edge = Edge.between(a, b)

  claim passes_west(a, b, cell)
    == (edge.first_row() <= row < edge.end_row() and edge.crossing(row) <= column)

  if a.y != b.y {
    ceiling_is_least(edge.dividend(row), (edge.north.y - edge.south.y) * units_per_cell, column)
  }
}

// An edge is straight, so it crosses a row between where it crosses the rows on either side.
pub proof fn crossing_is_between(edge: Edge, low: Int, row: Int, high: Int) {
  require low <= row <= high

  claim edge.crossing(low) <= edge.crossing(row) <= edge.crossing(high)
    or edge.crossing(high) <= edge.crossing(row) <= edge.crossing(low)

  crossing_follows_slope(edge, low, row)
  crossing_follows_slope(edge, row, high)
}

pub proof fn crossing_is_between_ends(a: GridPoint, b: GridPoint, cell: Cell) {
  spec (x, y) = (cell.column * units_per_cell, cell.row * units_per_cell)

  claim if x < min(a.x, b.x) { not passes_west(a, b, cell) }
  claim if x >= max(a.x, b.x) {
    passes_west(a, b, cell) == (min(a.y, b.y) <= y < max(a.y, b.y))
  }
}

proof fn crossing_follows_slope(edge: Edge, low: Int, high: Int) {
  require low <= high

  claim if edge.south.x <= edge.north.x {
    edge.crossing(low) <= edge.crossing(high)
  } else {
    edge.crossing(high) <= edge.crossing(low)
  }
}

proof fn ceiling_is_least(dividend: Int, divisor: Int, n: Int) {
  require divisor > 0

  claim (dividend.ceil_div(divisor) <= n) == (dividend <= n * divisor)
}
