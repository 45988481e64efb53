import random
import ./tiles { Stencil }

fn bitmap_of(cells: Set<(Int, Int)>) -> Bitmap {
  var bitmap = Bitmap.new()
  for (column, row) in cells {
    var stencil = Stencil {
      tile_x: column / 64,
      tile_y: row / 64,
      first: row % 64,
      end: row % 64 + 1,
    }

    stencil.rows[row % 64] = u64(1) << (column % 64)
    _ = bitmap.add(edit stencil)
  }

  bitmap
}

// The plain version floods out from each cell that's left, in the order of the set.
fn flood(cells: Set<(Int, Int)>) -> List<Cluster> {
  var left = copy cells, clusters = List<Cluster>()
  for first in cells {
    if not left.swap_remove(first) { continue }
    var found: List<(Int, Int)> = [first], done = 0
    while done < found.size {
      (column, row) = found[done]
      done += 1
      for at in 0..9 {
        next = (column + at % 3 - 1, row + at / 3 - 1)
        if left.swap_remove(next) { found.push(next) }
      }
    }

    columns = found.map(cell => cell.0).sorted()
    rows = found.map(cell => cell.1).sorted()
    clusters.push(Cluster {
      cells: found.size,
      west: columns[0],
      east: columns[found.size - 1] + 1,
      south: rows[0],
      north: rows[found.size - 1] + 1,
      first_column: first.0,
    })
  }

  clusters
}

test "the clusters are those that flooding finds" {
  percent = each(0, 10, 35, 50, 60, 95, 100)
  var rng = random.new(each(0..4))
  var within = Set<(Int, Int)>(), except = Set<(Int, Int)>(), wanted = Set<(Int, Int)>()
  for row in 50..80 {
    for column in 50..140 {
      (is_within, is_excepted) = (rng.below(100) < percent, percent < 100 and rng.below(5) == 0)
      if is_within { within.add((column, row)) }
      if is_excepted { except.add((column, row)) }
      if is_within and not is_excepted { wanted.add((column, row)) }
    }
  }

  expect find(bitmap_of(within), bitmap_of(except)) == flood(wanted)
}

test "cells on either side of an empty tile don't touch" {
  cells = Set.of([(63, 63), (128, 63), (63, 128)])
  expect find(bitmap_of(cells), Bitmap.new()) == flood(cells)
}

test "a single cell is found among tiles that are full, or all but full" {
  missed = each((64, 64), (127, 127), (100, 63), (0, 0), (191, 128))
  var within = Bitmap.new(), except = Bitmap.new()
  for at in 0..9 {
    whole = Stencil { tile_x: at % 3, tile_y: at / 3, end: 64, rows: [u64.max_value(); 64] }
    var added = copy whole, all_but_one = copy whole
    if (missed.0 / 64, missed.1 / 64) == (whole.tile_x, whole.tile_y) {
      all_but_one.rows[missed.1 % 64] ^= u64(1) << (missed.0 % 64)
    }

    _ = within.add(edit added)
    _ = except.add(edit all_but_one)
  }

  expect find(within, except) == flood(Set.of([missed]))
}
