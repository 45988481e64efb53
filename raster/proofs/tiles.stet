part of tiles

// If just one tile has changed, the number of cells has changed as its count did.
proof fn recount(bands: Bands, before: [Tile], after: [Tile], place: Place) {
  spec slot = slot_in(bands, place)

  require is_in_reach(place.x, place.y), slot < before.size, after.size == before.size
  require every other: Place {
    if slot_in(bands, other) == slot { other == place }
  }

  require every other in 0..before.size { other == slot or after[other] == before[other] }

  claim all_cells().count(cell => tiles_hold(bands, after, cell)) - after[slot].count
    == all_cells().count(cell => tiles_hold(bands, before, cell)) - before[slot].count

  (was, now) = (before[slot], after[slot])
  count_tile(was, place.x, place.y)
  count_tile(now, place.x, place.y)
  prove every cell: Cell {
    Int(tiles_hold(bands, after, cell)) - Int(now.holds(place.x, place.y, cell))
      == Int(tiles_hold(bands, before, cell)) - Int(was.holds(place.x, place.y, cell))
  }
}

proof fn count_tile(tile: Tile, tile_x: Int, tile_y: Int) {
  require is_in_reach(tile_x, tile_y)

  claim all_cells().count(cell => tile.holds(tile_x, tile_y, cell)) == tile.count

  count_words(
    cell => tile.holds(tile_x, tile_y, cell),
    tile.rows,
    tile_x * tile_side,
    tile_y * tile_side,
  )
}

proof fn count_bounds_rows(tile: Tile) {
  claim if tile.count == 0 {
    every row in 0..tile_side { tile.rows[row] == 0 }
  }

  claim if tile.count == tile_cells {
    every row in 0..tile_side { tile.rows[row] == u64.max_value() }
  }

  prove every row in 0..tile_side {
    tile.rows[row].count_ones() <= tile.count <= tile.rows[row].count_ones() + 63 * 64
  } by {
    sum_without(tile.rows, row, word => word.count_ones())
  }

  prove every row in 0..tile_side {
    (tile.count != 0 or tile.rows[row] == 0)
      and (tile.count != tile_cells or tile.rows[row] == u64.max_value())
  } by {
    ones_at_extremes(tile.rows[row])
  }
}

proof fn ones_at_extremes(word: u64) {
  claim (word.count_ones() == 0) == (word == 0)
  claim (word.count_ones() == 64) == (word == u64.max_value())
}

spec fn Tile.word(self, row: Int) -> u64 {
  if 0 <= row < tile_side { @rows[row] } else { 0 }
}

proof fn count_stencil(stencil: Stencil) {
  require every cell: Cell {
    if stencil.holds(cell) { cell.is_in_reach() }
  }

  claim all_cells().count(cell => stencil.holds(cell))
    == range_list(stencil.first, stencil.end).sum(row => stencil.word(row).count_ones())

  words = range_list(stencil.first, stencil.end).map(row => stencil.word(row))
  count_words(
    cell => stencil.holds(cell),
    words,
    stencil.tile_x * tile_side,
    stencil.tile_y * tile_side + stencil.first,
  )
}

proof fn count_overlap(stencil: Stencil, tile: Tile) {
  spec (tile_x, tile_y) = (stencil.tile_x, stencil.tile_y)

  require is_in_reach(tile_x, tile_y)

  claim all_cells().count(cell => stencil.holds(cell) and tile.holds(tile_x, tile_y, cell))
    == range_list(stencil.first, stencil.end)
      .sum(row => (stencil.word(row) & tile.word(row)).count_ones())

  words = range_list(stencil.first, stencil.end).map(row => stencil.word(row) & tile.word(row))
  count_words(
    cell => stencil.holds(cell) and tile.holds(tile_x, tile_y, cell),
    words,
    tile_x * tile_side,
    tile_y * tile_side + stencil.first,
  )
}
