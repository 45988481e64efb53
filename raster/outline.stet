// Fills a polygon with holes.
import ./edges { Edge, GridPoint, units_per_cell }
import ./tiles { Bitmap, Stencil, bits_from, tile_shift, tile_side }

// Ring 0 is the outline, and the others are holes. `turn` is 1 going north and -1 going south.
type Side { edge: Edge, ring: Int, turn: Int }

type Crossing { column: Int, ring: Int, turn: Int }

type Run { row: Int, from: Int, to: Int }

// Returns the cells that the first ring winds around and none of the others does. Winding, unlike
// counting crossings, makes no hole where a boundary that was driven overlaps its own start.
pub fn fill(rings: [List<GridPoint>]) -> Bitmap {
  require rings.size > 0

  var bitmap = Bitmap.new()
  each_band(rings, 0, tile_rows_of(rings[0]).1, (tile_y, runs) => {
    var stencils = stencils_of(tile_y, runs)
    for edit stencil in stencils { _ = bitmap.add(edit stencil) }
  })

  bitmap
}

// Returns the cells of `within` that the ring winds around. It spends no time on the rest of
// `within`, nor on ground beyond its bounds.
pub fn fill_within(ring: [GridPoint], within: Bitmap) -> Bitmap {
  claim result.is_within(within)

  (own, allowed) = (tile_rows_of(ring), within.tile_rows())
  (south, north) = (max(own.0, allowed.0), min(own.1, allowed.1))
  var bitmap = Bitmap.new(first_y: south)
  each_band([ring], south, north, (tile_y, runs) => {
    (west, east) = within.tile_span(tile_y)
    clipped = runs.filter_map(run => run.between(west * tile_side, east * tile_side))
    var stencils = stencils_of(tile_y, clipped)
    for edit stencil in stencils {
      invariant bitmap.is_within(within)

      stencil.clip_to(within)
      _ = bitmap.add(edit stencil)
    }
  })

  bitmap
}

fn Run.between(self, west: Int, east: Int) -> Run? {
  (from, to) = (max(@from, west), min(@to, east))
  if from < to { Run { row: @row, from, to } } else { none }
}

// A range of `tile_y` that has every row which the ring crosses.
fn tile_rows_of(ring: [GridPoint]) -> (Int, Int) {
  rows = ring.map(corner => corner.y.floor_div(units_per_cell * tile_side))
  (rows.min() else 0, (rows.max() else 0) + 1)
}

// Calls `visit` with each `tile_y` in `south..north`, and the runs there that `fill` would set.
//
// It works on one row of tiles at a time, since the crossings of every row at once could take far
// more memory than the bitmap.
fn each_band(rings: [List<GridPoint>], south: Int, north: Int, visit: fn(Int, [Run])) {
  var waiting = sides_of(rings), sides = List<Side>(), runs = List<Run>()
  waiting.sort_by_int(side => -side.edge.first_row())

  var windings = List.filled(rings.size, 0)
  for tile_y in south..north {
    base = tile_y * tile_side
    while waiting.last() is some(side) and side.edge.first_row() < base + tile_side {
      sides.push(side)
      _ = waiting.pop()
    }

    sides.retain(side => side.edge.end_row() > base)
    runs.clear()
    for at, crossings in crossings_by_row(sides, base) {
      find_runs(base + at, crossings, edit windings, edit runs)
    }

    visit(tile_y, runs)
  }
}

fn sides_of(rings: [List<GridPoint>]) -> List<Side> {
  var sides = List<Side>()
  for ring, corners in rings {
    for index, a in corners {
      b = corners[(index + 1) % corners.size]
      sides.push(Side { edge: Edge.between(a, b), ring, turn: (b.y - a.y).sign() })
    }
  }

  sides
}

// Where the sides cross each row of the tiles that start at row `base`, in order from the west.
fn crossings_by_row(sides: [Side], base: Int) -> List<List<Crossing>> {
  var rows = List.filled(tile_side, List<Crossing>())
  for side in sides {
    from = max(side.edge.first_row(), base)
    to = min(side.edge.end_row(), base + tile_side)
    if from >= to { continue }

    side.edge.each_crossing(from, to, (row, column) => {
      rows[row - base].push(Crossing { column, ring: side.ring, turn: side.turn })
    })
  }

  for edit crossings in rows { crossings.sort_by(crossing => crossing.column) }
  rows
}

// Every ring is closed, so `windings` is all zeros again at the end of each row.
fn find_runs(row: Int, crossings: [Crossing], edit windings: [Int], edit runs: List<Run>) {
  var open_holes = 0, from = 0
  for crossing in crossings {
    if windings[0] != 0 and open_holes == 0 and from < crossing.column {
      runs.push(Run { row, from, to: crossing.column })
    }

    before = windings[crossing.ring]
    after = before + crossing.turn
    windings[crossing.ring] = after
    if crossing.ring > 0 { open_holes += Int(after != 0) - Int(before != 0) }
    from = crossing.column
  }
}

// The runs have to be all in one row of tiles.
fn stencils_of(tile_y: Int, runs: [Run]) -> List<Stencil> {
  west = runs.map(run => run.from >> tile_shift).min() else return []
  east = runs.map(run => (run.to - 1) >> tile_shift).max() else return []
  var stencils =
    List.filled_by(east + 1 - west, at => { Stencil { tile_x: west + at, tile_y, end: tile_side } })

  for run in runs {
    for tile_x in (run.from >> tile_shift)..=((run.to - 1) >> tile_shift) {
      left = tile_x * tile_side
      cells = bits_from(run.from - left) & ~bits_from(run.to - left)
      stencils[tile_x - west].rows[run.row & (tile_side - 1)] |= cells
    }
  }

  stencils
}
