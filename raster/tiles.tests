type TileX = Int where -2 <= it <= 3
type TileY = Int where 0 <= it <= 1

// The same word in each of some rows, or a whole tile.
type Stamp = rows(TileX, TileY, TileRow, TileRow, u64) | whole(TileX, TileY)

fn stencil_of(stamp: Stamp) -> Stencil {
  match stamp {
    :rows(tile_x, tile_y, a, b, word) => {
      Stencil { tile_x, tile_y, first: min(a, b), end: max(a, b), rows: [word; 64] }
    }
    :whole(tile_x, tile_y) => stencil_of(:rows(tile_x, tile_y, 0, 64, u64.max_value()))
  }
}

test "a bitmap agrees with a plain map of words" (stamps: List<Stamp>) {
  var bitmap = Bitmap.new(), model = Map<(Int, Int), u64>()
  for stamp in stamps {
    asked = stencil_of(stamp)
    var stencil = copy asked, clipped = copy asked, repeated = 0
    clipped.clip_to(bitmap)
    found = asked.count_in(bitmap)
    had_any = bitmap.add(edit stencil)
    for row in asked.first..asked.end {
      edit word = model.get_or_insert((asked.tile_x, asked.tile_y * 64 + row), 0)
      expect stencil.rows[row] == (word & asked.rows[row])
      expect clipped.rows[row] == stencil.rows[row]
      repeated += stencil.rows[row].count_ones()
      word |= asked.rows[row]
    }

    expect found == repeated and stencil.count() == repeated and had_any == (repeated > 0)
  }

  expect bitmap.count == model.values().sum(word => word.count_ones())
  for tile_x in -3..=4 {
    for row in -1..=128 {
      expect bitmap.word(tile_x, row) == (model.get((tile_x, row)) else 0)
    }
  }
}

fn stamp_all(edit bitmap: Bitmap, stamps: [Stamp]) {
  for stamp in stamps {
    var stencil = stencil_of(stamp)
    _ = bitmap.add(edit stencil)
  }
}

test "removing a bitmap clears its cells and no others" (rounds: List<([Stamp; 3], [Stamp; 2])>) {
  var bitmap = Bitmap.new()
  for (added, removed) in rounds {
    var other = Bitmap.new(), count = 0
    stamp_all(edit bitmap, added)
    stamp_all(edit other, removed)
    before = copy bitmap
    bitmap.remove(other)
    for tile_x in -3..=4 {
      for row in -1..=128 {
        expect bitmap.word(tile_x, row) == (before.word(tile_x, row) & ~other.word(tile_x, row))
        count += bitmap.word(tile_x, row).count_ones()
      }
    }

    expect bitmap.count == count
  }
}

test "a cell is found by its column and row" {
  var bitmap = Bitmap.new(), stencil = stencil_of(:rows(2, 1, 5, 6, 0b100))
  _ = bitmap.add(edit stencil)
  expect bitmap.has(130, 69)
  expect not bitmap.has(129, 69) and not bitmap.has(130, 68) and not bitmap.has(-62, -59)
}

test "empty and full tiles have no memory of their own" {
  var bitmap = Bitmap.new()
  for tile_x in 0..100 {
    var whole = Stencil { ..stencil_of(:whole(0, 0)), tile_x }
    var nothing = Stencil { tile_x, tile_y: 1, end: 64 }
    _ = bitmap.add(edit whole)
    _ = bitmap.add(edit nothing)
  }

  expect bitmap.count == 100 * 4096
  expect bitmap.tiles.size == 3  // The two shared tiles, and one that was used again and again.
}

test "a tile that's been emptied gives its memory back" {
  var bitmap = Bitmap.new()
  stamp_all(edit bitmap, [:whole(0, 0), :whole(1, 0), :whole(2, 0)])
  for tile_x in 0..2 {
    for (first, end) in [(0, 10), (10, 64)] {
      var part = Bitmap.new()
      stamp_all(edit part, [:rows(tile_x, 0, first, end, u64.max_value())])
      bitmap.remove(part)
    }
  }

  expect bitmap.count == 4096 and bitmap.tile_columns(0) == [2]
  expect bitmap.tiles.size == 3
}
