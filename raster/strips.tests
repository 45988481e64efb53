import random
import ./plain { Spot, point_at, winding }

// Adds one to a cell's count each time that a stencil has it.
fn tally(strip: Strip, edit counts: Map<(Int, Int), Int>) {
  var cutter = Cutter.new()
  (south, north) = strip.tile_rows()
  for tile_y in south..north {
    (west, east) = cutter.load(strip, tile_y)
    for tile_x in west..east { tally_stencil(cutter.cut(tile_x), edit counts) }
  }
}

fn tally_stencil(stencil: Stencil, edit counts: Map<(Int, Int), Int>) {
  for row in stencil.first..stencil.end {
    var word = stencil.rows[row]
    while word != 0 {
      counts.increment((stencil.tile_x * 64 + word.trailing_zeros(), stencil.tile_y * 64 + row))
      word &= word - 1
    }
  }
}

// Checks that the cells inside the ring were counted once each, and no others at all.
fn check_fills(counts: Map<(Int, Int), Int>, ring: [GridPoint], low: Int, high: Int) {
  var inside = Map<(Int, Int), Int>()
  for row in low..=high {
    for column in low..=high {
      if winding(ring, column, row) != 0 { inside[(column, row)] = 1 }
    }
  }

  expect counts == inside
}

fn check_strip(ring: [GridPoint], low: Int, high: Int) {
  var counts = Map<(Int, Int), Int>()
  tally(Strip { old_left: ring[0], old_right: ring[1], right: ring[2], left: ring[3] }, edit counts)
  check_fills(counts, ring, low, high)
}

fn centre(column: Int, row: Int) -> GridPoint { GridPoint { x: column * 1024, y: row * 1024 } }

test "any four corners fill the cells that they wind around" (spots: [Spot; 4]) {
  check_strip(spots.map(spot => point_at(spot)), 55, 73)
}

test "strips across many tiles and both sides of the origin fill the cells that they wind around" {
  var rng = random.new(each(0..12))
  ring = List.filled_by(4, _ => {
    GridPoint { x: rng.below(200_000) - 100_000, y: rng.below(200_000) - 100_000 }
  })

  check_strip(ring, -100, 100)
}

test "a section that pivots about its middle fills two triangles" {
  var counts = Map<(Int, Int), Int>()
  strip = Strip {
    old_left: centre(0, 0),
    old_right: centre(20, 10),
    left: centre(0, 10),
    right: centre(20, 0),
  }

  tally(strip, edit counts)
  expect counts.size == 100
  expect counts.has((2, 5)) and counts.has((18, 5))
  expect not counts.has((10, 2)) and not counts.has((10, 8))
}

type Wobble = Int where -1 <= it <= 1

test "a mesh of strips has no gap and no overlap" (wobbles: [(Wobble, Wobble); 16]) {
  // Every corner is on a cell's centre, so many more centres are exactly on the shared edges.
  mesh = List.filled_by(16, at => {
    centre(57 + 5 * (at % 4) + wobbles[at].0, 57 + 5 * (at / 4) + wobbles[at].1)
  })

  var counts = Map<(Int, Int), Int>()
  for at in [0, 1, 2, 4, 5, 6, 8, 9, 10] {
    strip = Strip {
      old_left: mesh[at],
      old_right: mesh[at + 1],
      left: mesh[at + 4],
      right: mesh[at + 5],
    }

    tally(strip, edit counts)
  }

  check_fills(counts, [0, 1, 2, 3, 7, 11, 15, 14, 13, 12, 8, 4].map(at => mesh[at]), 55, 74)
}
