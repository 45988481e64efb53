// Fills a polygon with holes.
import ./edges { Edge, GridPoint }
import ./tiles { Bitmap, Stencil, bits_from, tile_shift, tile_side }

// Ring 0 is the outline, and the others are holes. `turn` is 1 going north and -1 going south.
type Crossing { column: Int, ring: Int, turn: Int }

type Run { row: Int, from: Int, to: Int }

// Returns the cells that the first ring winds around and none of the others does. Winding, unlike
// counting crossings, makes no hole where a boundary that was driven overlaps its own start.
pub fn fill(rings: [List<GridPoint>]) -> Bitmap {
  require rings.size > 0

  rows = crossings_by_row(rings)
  var bitmap = Bitmap.new(), runs = List<Run>()
  var windings = List.filled(rings.size, 0)
  for base in 0..rows.size by tile_side {
    runs.clear()
    for row in base..min(base + tile_side, rows.size) {
      find_runs(row, rows[row], edit windings, edit runs)
    }

    add_band(edit bitmap, base >> tile_shift, runs)
  }

  bitmap
}

// Where the rings cross each row, from row 0 to the outline's last, in order from the west.
fn crossings_by_row(rings: [List<GridPoint>]) -> List<List<Crossing>> {
  var rows = List<List<Crossing>>()
  for ring, corners in rings {
    for index, a in corners {
      b = corners[(index + 1) % corners.size]
      edge = Edge.between(a, b)
      if ring == 0 and edge.end_row() > rows.size { rows.grow_to(edge.end_row(), []) }
      from = max(edge.first_row(), 0)
      to = min(edge.end_row(), rows.size)
      if from >= to { continue }

      turn = (b.y - a.y).sign()
      edge.each_crossing(from, to, (row, column) => rows[row].push(Crossing { column, ring, turn }))
    }
  }

  for edit crossings in rows { crossings.sort_by(crossing => crossing.column) }
  rows
}

// Every ring is closed, so `windings` is all zeros again at the end of each row.
fn find_runs(row: Int, crossings: [Crossing], edit windings: [Int], edit runs: List<Run>) {
  var open_holes = 0, from = 0
  for crossing in crossings {
    if windings[0] != 0 and open_holes == 0 and from < crossing.column {
      runs.push(Run { row, from, to: crossing.column })
    }

    before = windings[crossing.ring]
    after = before + crossing.turn
    windings[crossing.ring] = after
    if crossing.ring > 0 { open_holes += Int(after != 0) - Int(before != 0) }
    from = crossing.column
  }
}

// Adds runs that are all in one row of tiles.
fn add_band(edit bitmap: Bitmap, tile_y: Int, runs: [Run]) {
  west = runs.map(run => run.from >> tile_shift).min() else return
  east = runs.map(run => (run.to - 1) >> tile_shift).max() else return
  var stencils =
    List.filled_by(east + 1 - west, at => { Stencil { tile_x: west + at, tile_y, end: tile_side } })

  for run in runs {
    for tile_x in (run.from >> tile_shift)..=((run.to - 1) >> tile_shift) {
      left = tile_x * tile_side
      cells = bits_from(run.from - left) & ~bits_from(run.to - left)
      stencils[tile_x - west].rows[run.row & (tile_side - 1)] |= cells
    }
  }

  for edit stencil in stencils { _ = bitmap.add(edit stencil) }
}
