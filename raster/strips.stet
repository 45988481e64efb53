// Turns the strip that a section sweeps between two positions into one stencil for each tile.
//
// Each of the four edges flips the cells to its east, which leaves just those inside. That needs no
// sorting, and no special case for a strip that's dented, or twisted into two triangles.
import ./cells { Cell }
import ./edges {
  Edge, GridPoint, crossing_is_between, crossing_is_between_ends, crossing_is_exact, passes_west,
  units_per_cell,
}
import ./tiles { Stencil, TileRow, bits_from, tile_shift, tile_side }

// Where a section's two ends were, and where they've moved to.
pub data Strip { old_left: GridPoint, old_right: GridPoint, left: GridPoint, right: GridPoint }

// A cell is in a strip if an odd number of the strip's sides pass west of it.
pub spec fn Strip.covers(self, cell: Cell) -> Bool {
  (passes_west(@old_left, @old_right, cell) != passes_west(@old_right, @right, cell))
    != (passes_west(@right, @left, cell) != passes_west(@left, @old_left, cell))
}

pub proof fn covered_cells_are_in_reach(strip: Strip, cell: Cell) {
  claim if strip.covers(cell) { cell.is_in_reach() }

  // All of the sides that cross a row pass west of a cell that's further east than every corner,
  // and there's an even number of them. None passes west of a cell that's further west.
  crossing_is_between_ends(strip.old_left, strip.old_right, cell)
  crossing_is_between_ends(strip.old_right, strip.right, cell)
  crossing_is_between_ends(strip.right, strip.left, cell)
  crossing_is_between_ends(strip.left, strip.old_left, cell)
}

// The column and row of the cell under the middle of the section, where the strip ends.
pub fn Strip.last_cell(self) -> (Int, Int) {
  (
    (@left.x + @right.x + units_per_cell).floor_div(2 * units_per_cell),
    (@left.y + @right.y + units_per_cell).floor_div(2 * units_per_cell),
  )
}

// The range of `tile_y` that the strip is in.
pub inline fn Strip.tile_rows(self) -> (Int, Int) {
  claim result.0 <= result.1
  claim every cell: Cell {
    if @covers(cell) { result.0 <= cell.tile_y() < result.1 }
  }

  (first, end) = @rows()
  (first >> tile_shift, (end + tile_side - 1) >> tile_shift)
}

// The range of rows that the sides cross.
inline fn Strip.rows(self) -> (Int, Int) {
  (before, after) = (Edge.between(@old_left, @old_right), Edge.between(@right, @left))
  (min(before.first_row(), after.first_row()), max(before.end_row(), after.end_row()))
}

// Where one edge crosses the rows `first..end` of a row of tiles.
type Crossings { first: TileRow = 0, end: TileRow = 0, columns: [i32; tile_side] = [0; tile_side] }

spec fn Crossings.is_west_of(self, column: Int, row: Int) -> Bool {
  @first <= row < @end and @columns[row] <= column
}

// The part of a strip that's in one row of tiles. It's kept between strips so that it isn't cleared
// for each one.
pub type Cutter { crossings: [Crossings; 4], tile_y: Int, first: TileRow, end: TileRow }

pub fn Cutter.new() -> Cutter {
  Cutter { crossings: [Crossings {}; 4], tile_y: 0, first: 0, end: 0 }
}

pub spec fn Cutter.holds(self, cell: Cell) -> Bool {
  (column, row) = (cell.column, cell.row - @tile_y * tile_side)
  @first <= row < @end
    and (@crossings[0].is_west_of(column, row) != @crossings[1].is_west_of(column, row))
      != (@crossings[2].is_west_of(column, row) != @crossings[3].is_west_of(column, row))
}

// Takes up one of the strip's rows of tiles, and returns the range of `tile_x` that it's in there.
pub inline fn Cutter.load(edit self, strip: Strip, tile_y: Int) -> (Int, Int) {
  claim every cell: Cell {
    @holds(cell) == (strip.covers(cell) and cell.tile_y() == tile_y)
  }

  claim every cell: Cell {
    if @holds(cell) { result.0 <= cell.tile_x() < result.1 }
  }

  base = tile_y * tile_side
  (first, end) = strip.rows()
  @tile_y = tile_y
  @first = (first - base).clamp(0, tile_side)
  @end = (end - base).clamp(0, tile_side)

  var west = Int.max_value(), east = Int.min_value()
  @crossings[0].find(strip.old_left, strip.old_right, base, edit west, edit east)
  @crossings[1].find(strip.old_right, strip.right, base, edit west, edit east)
  @crossings[2].find(strip.right, strip.left, base, edit west, edit east)
  @crossings[3].find(strip.left, strip.old_left, base, edit west, edit east)
  (west >> tile_shift, (east + tile_side - 1) >> tile_shift)
}

// Notes where the side from `a` to `b` crosses the row of tiles that starts at row `base`, and
// widens `west` and `east` to take in those columns.
inline fn Crossings.find(
  edit self,
  a: GridPoint,
  b: GridPoint,
  base: Int,
  edit west: Int,
  edit east: Int,
) {
  claim every cell: Cell {
    @is_west_of(cell.column, cell.row - base)
      == (0 <= cell.row - base < tile_side and passes_west(a, b, cell))
  }

  claim every row in 0..tile_side {
    (@first <= row < @end) == (min(a.y, b.y) <= (base + row) * units_per_cell < max(a.y, b.y))
  }

  claim every row in @first..@end { west <= @columns[row] <= east }
  claim west <= old west and east >= old east

  side = Edge.between(a, b)
  prove every cell: Cell {
    passes_west(a, b, cell)
      == (side.first_row() <= cell.row < side.end_row() and side.crossing(cell.row) <= cell.column)
  } by {
    crossing_is_exact(a, b, cell)
  }

  first = max(base, side.first_row())
  end = min(base + tile_side, side.end_row())
  if first >= end {
    @end = 0
    return
  }

  @first = first - base
  @end = end - base
  edit columns = @columns
  side.each_crossing(first, end, (row, column) => {
    invariant every done in first - base..row - base { columns[done] == side.crossing(base + done) }

    columns[row - base] = i32(column)
  })

  (at_first, at_last) = (@columns[first - base], @columns[end - 1 - base])
  west = min(west, min(at_first, at_last))
  east = max(east, max(at_first, at_last))
  prove every row in @first..@end { west <= @columns[row] <= east } by {
    crossing_is_between(side, first, base + row, end - 1)
  }
}

// The cells that the cutter holds in one tile. There may be none.
pub inline fn Cutter.cut(self, tile_x: Int) -> Stencil {
  claim every cell: Cell {
    result.holds(cell) == (@holds(cell) and cell.tile_x() == tile_x)
  }

  var stencil = Stencil { tile_x, tile_y: @tile_y, first: @first, end: @end }
  left = i32(tile_x * tile_side)
  @crossings[0].flip(left, edit stencil.rows)
  @crossings[1].flip(left, edit stencil.rows)
  @crossings[2].flip(left, edit stencil.rows)
  @crossings[3].flip(left, edit stencil.rows)
  stencil
}

// Flips the cells to the east of the crossings, in a tile whose first column is `left`.
inline fn Crossings.flip(self, left: i32, edit rows: [u64; tile_side]) {
  claim every row in 0..tile_side {
    every bit in 0..64 {
      has_bit(rows[row], bit) == (has_bit((old rows)[row], bit) != @is_west_of(left + bit, row))
    }
  }

  for row in @first..@end { rows[row] ^= bits_from(Int(@columns[row]) - left) }
}
