// Turns the strip that a section sweeps between two positions into one stencil for each tile.
//
// Each of the four edges flips the cells to its east, which leaves just those inside. That needs no
// sorting, and no special case for a strip that's dented, or twisted into two triangles.
import ./edges { Edge, GridPoint, units_per_cell }
import ./tiles { Stencil, TileRow, bits_from, tile_shift, tile_side }

// Where a section's two ends were, and where they've moved to.
pub data Strip { old_left: GridPoint, old_right: GridPoint, left: GridPoint, right: GridPoint }

// The column and row of the cell under the middle of the section, where the strip ends.
pub fn Strip.last_cell(self) -> (Int, Int) {
  (
    (@left.x + @right.x + units_per_cell).floor_div(2 * units_per_cell),
    (@left.y + @right.y + units_per_cell).floor_div(2 * units_per_cell),
  )
}

// Where one edge crosses the rows `first..end` of a row of tiles.
type Crossings { first: TileRow = 0, end: TileRow = 0, columns: [i32; tile_side] = [0; tile_side] }

// Working space, which is kept between strips so that it isn't cleared for each one.
pub type Cutter { crossings: [Crossings; 4], stencil: Stencil }

pub fn Cutter.new() -> Cutter { Cutter { crossings: [Crossings {}; 4], stencil: Stencil {} } }

// Gives `visit` the strip's cells, a tile at a time. A stencil may be empty.
pub inline fn Cutter.each_stencil(edit self, strip: Strip, visit: fn(edit Stencil)) {
  sides = [
    Edge.between(strip.old_left, strip.old_right),
    Edge.between(strip.old_right, strip.right),
    Edge.between(strip.right, strip.left),
    Edge.between(strip.left, strip.old_left),
  ]

  var from = min(sides[0].first_row(), sides[2].first_row())
  end = max(sides[0].end_row(), sides[2].end_row())
  while from < end {
    decreases end - from

    tile_y = from >> tile_shift
    base = tile_y * tile_side
    to = min(end, base + tile_side)
    (west, east) = @find_crossings(sides, base, from, to)
    for tile_x in (west >> tile_shift)..((east + tile_side - 1) >> tile_shift) {
      @cut(tile_x, tile_y, from - base, to - base)
      visit(edit @stencil)
    }

    from = to
  }
}

// Notes where each side crosses the rows `from..to`, which are in the row of tiles that starts at
// `base`. Returns the lowest and the highest of those columns.
inline fn Cutter.find_crossings(
  edit self,
  sides: [Edge; 4],
  base: Int,
  from: Int,
  to: Int,
) -> (Int, Int) {
  var west = Int.max_value(), east = Int.min_value()
  for index, side in sides {
    edit crossings = @crossings[index]
    first = max(from, side.first_row())
    end = min(to, side.end_row())
    if first >= end {
      crossings.end = 0
      continue
    }

    crossings.first = first - base
    crossings.end = end - base
    side.each_crossing(first, end, (row, column) => { crossings.columns[row - base] = i32(column) })
    at_first = crossings.columns[first - base]
    at_last = crossings.columns[end - 1 - base]
    west = min(west, min(at_first, at_last))
    east = max(east, max(at_first, at_last))
  }

  (west, east)
}

inline fn Cutter.cut(edit self, tile_x: Int, tile_y: Int, first: Int, end: Int) {
  edit stencil = @stencil
  stencil.tile_x = tile_x
  stencil.tile_y = tile_y
  stencil.first = first
  stencil.end = end
  stencil.rows = [0; tile_side]

  left = i32(tile_x * tile_side)
  for crossings in @crossings {
    for row in crossings.first..crossings.end {
      stencil.rows[row] ^= bits_from(Int(crossings.columns[row]) - left)
    }
  }
}
