// Fills a polygon with holes.
import ./edges { Edge, GridPoint }
import ./tiles { Bitmap, Stencil, bits_from, tile_shift, tile_side }

// Ring 0 is the outline, and the others are holes. `turn` is 1 going north and -1 going south.
type Side { edge: Edge, ring: Int, turn: Int }

type Crossing { column: Int, ring: Int, turn: Int }

type Run { row: Int, from: Int, to: Int }

// Returns the cells that the first ring winds around and none of the others does. Winding, unlike
// counting crossings, makes no hole where a boundary that was driven overlaps its own start.
//
// It works on one row of tiles at a time, since the crossings of every row at once could take far
// more memory than the bitmap.
pub fn fill(rings: [List<GridPoint>]) -> Bitmap {
  require rings.size > 0

  var waiting = sides_of(rings), sides = List<Side>()
  waiting.sort_by_int(side => -side.edge.first_row())
  end_row = waiting.filter(side => side.ring == 0).map(side => side.edge.end_row()).max() else 0

  var bitmap = Bitmap.new(), runs = List<Run>()
  var windings = List.filled(rings.size, 0)
  for base in 0..end_row by tile_side {
    while waiting.last() is some(side) and side.edge.first_row() < base + tile_side {
      sides.push(side)
      _ = waiting.pop()
    }

    sides.retain(side => side.edge.end_row() > base)
    runs.clear()
    for at, crossings in crossings_by_row(sides, base) {
      find_runs(base + at, crossings, edit windings, edit runs)
    }

    add_band(edit bitmap, base >> tile_shift, runs)
  }

  bitmap
}

fn sides_of(rings: [List<GridPoint>]) -> List<Side> {
  var sides = List<Side>()
  for ring, corners in rings {
    for index, a in corners {
      b = corners[(index + 1) % corners.size]
      sides.push(Side { edge: Edge.between(a, b), ring, turn: (b.y - a.y).sign() })
    }
  }

  sides
}

// Where the sides cross each row of the tiles that start at row `base`, in order from the west.
fn crossings_by_row(sides: [Side], base: Int) -> List<List<Crossing>> {
  var rows = List.filled(tile_side, List<Crossing>())
  for side in sides {
    from = max(side.edge.first_row(), base)
    to = min(side.edge.end_row(), base + tile_side)
    if from >= to { continue }

    side.edge.each_crossing(from, to, (row, column) => {
      rows[row - base].push(Crossing { column, ring: side.ring, turn: side.turn })
    })
  }

  for edit crossings in rows { crossings.sort_by(crossing => crossing.column) }
  rows
}

// Every ring is closed, so `windings` is all zeros again at the end of each row.
fn find_runs(row: Int, crossings: [Crossing], edit windings: [Int], edit runs: List<Run>) {
  var open_holes = 0, from = 0
  for crossing in crossings {
    if windings[0] != 0 and open_holes == 0 and from < crossing.column {
      runs.push(Run { row, from, to: crossing.column })
    }

    before = windings[crossing.ring]
    after = before + crossing.turn
    windings[crossing.ring] = after
    if crossing.ring > 0 { open_holes += Int(after != 0) - Int(before != 0) }
    from = crossing.column
  }
}

// Adds runs that are all in one row of tiles.
fn add_band(edit bitmap: Bitmap, tile_y: Int, runs: [Run]) {
  west = runs.map(run => run.from >> tile_shift).min() else return
  east = runs.map(run => (run.to - 1) >> tile_shift).max() else return
  var stencils =
    List.filled_by(east + 1 - west, at => { Stencil { tile_x: west + at, tile_y, end: tile_side } })

  for run in runs {
    for tile_x in (run.from >> tile_shift)..=((run.to - 1) >> tile_shift) {
      left = tile_x * tile_side
      cells = bits_from(run.from - left) & ~bits_from(run.to - left)
      stencils[tile_x - west].rows[run.row & (tile_side - 1)] |= cells
    }
  }

  for edit stencil in stencils { _ = bitmap.add(edit stencil) }
}
