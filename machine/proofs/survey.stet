part of survey

spec fn is_passed(cell: Cell, strip: Strip, tile_x: Int, tile_y: Int) -> Bool {
  strip.covers(cell) and cell.is_before(tile_x, tile_y)
}

// Whether this is the tally of a strip's cells in the tiles before (`tile_x`, `tile_y`).
spec fn Tally.is_up_to(
  self,
  tile_x: Int,
  tile_y: Int,
  strip: Strip,
  field: Bitmap,
  treated: Bitmap,
) -> Bool {
  @all == cells_passed(strip, tile_x, tile_y)
    and @inside == cells_passed_in(field, strip, tile_x, tile_y)
    and @done == cells_passed_in(treated, strip, tile_x, tile_y)
}

spec fn cells_passed(strip: Strip, tile_x: Int, tile_y: Int) -> Int {
  opaque

  all_cells().count(cell => is_passed(cell, strip, tile_x, tile_y))
}

spec fn cells_passed_in(bitmap: Bitmap, strip: Strip, tile_x: Int, tile_y: Int) -> Int {
  opaque

  all_cells().count(cell => is_passed(cell, strip, tile_x, tile_y) and bitmap.holds(cell))
}

proof fn tally_starts(strip: Strip, south: Int, field: Bitmap, treated: Bitmap) {
  require every cell: Cell { not is_passed(cell, strip, -reach, south) }

  claim Tally {}.is_up_to(-reach, south, strip, field, treated)

  count_same(
    all_cells(),
    cell => is_passed(cell, strip, -reach, south) and field.holds(cell),
    _ => false,
  )
  count_same(
    all_cells(),
    cell => is_passed(cell, strip, -reach, south) and treated.holds(cell),
    _ => false,
  )
}

// Tiles that have none of the strip's cells can be passed over.
proof fn tally_skips(
  tally: Tally,
  from_x: Int,
  from_y: Int,
  to_x: Int,
  to_y: Int,
  strip: Strip,
  field: Bitmap,
  treated: Bitmap,
) {
  require tally.is_up_to(from_x, from_y, strip, field, treated)
  require every cell: Cell {
    is_passed(cell, strip, from_x, from_y) == is_passed(cell, strip, to_x, to_y)
  }

  claim tally.is_up_to(to_x, to_y, strip, field, treated)

  count_same(
    all_cells(),
    cell => is_passed(cell, strip, from_x, from_y),
    cell => is_passed(cell, strip, to_x, to_y),
  )
  count_skips(field, from_x, from_y, to_x, to_y, strip)
  count_skips(treated, from_x, from_y, to_x, to_y, strip)
}

proof fn count_skips(bitmap: Bitmap, from_x: Int, from_y: Int, to_x: Int, to_y: Int, strip: Strip) {
  require every cell: Cell {
    is_passed(cell, strip, from_x, from_y) == is_passed(cell, strip, to_x, to_y)
  }

  claim cells_passed_in(bitmap, strip, from_x, from_y) == cells_passed_in(bitmap, strip, to_x, to_y)

  count_same(
    all_cells(),
    cell => is_passed(cell, strip, from_x, from_y) and bitmap.holds(cell),
    cell => is_passed(cell, strip, to_x, to_y) and bitmap.holds(cell),
  )
}

proof fn tally_grows(
  tally: Tally,
  next: Tally,
  stencil: Stencil,
  tile_x: Int,
  tile_y: Int,
  strip: Strip,
  field: Bitmap,
  treated: Bitmap,
) {
  require tally.is_up_to(tile_x, tile_y, strip, field, treated)
  require is_cut_from(stencil, strip, tile_x, tile_y)
  require next.all == tally.all + all_cells().count(cell => stencil.holds(cell))
  require next.inside
    == tally.inside + all_cells().count(cell => stencil.holds(cell) and field.holds(cell))
  require next.done
    == tally.done + all_cells().count(cell => stencil.holds(cell) and treated.holds(cell))

  claim next.is_up_to(tile_x + 1, tile_y, strip, field, treated)

  counts_add_up(
    all_cells(),
    cell => is_passed(cell, strip, tile_x + 1, tile_y),
    cell => is_passed(cell, strip, tile_x, tile_y),
    cell => stencil.holds(cell),
  )
  count_grows(field, stencil, tile_x, tile_y, strip)
  count_grows(treated, stencil, tile_x, tile_y, strip)
}

spec fn is_cut_from(stencil: Stencil, strip: Strip, tile_x: Int, tile_y: Int) -> Bool {
  every cell: Cell {
    stencil.holds(cell)
      == (strip.covers(cell) and cell.tile_x() == tile_x and cell.tile_y() == tile_y)
  }
}

proof fn count_grows(bitmap: Bitmap, stencil: Stencil, tile_x: Int, tile_y: Int, strip: Strip) {
  require is_cut_from(stencil, strip, tile_x, tile_y)

  claim cells_passed_in(bitmap, strip, tile_x + 1, tile_y)
    == cells_passed_in(bitmap, strip, tile_x, tile_y)
      + all_cells().count(cell => stencil.holds(cell) and bitmap.holds(cell))

  counts_add_up(
    all_cells(),
    cell => is_passed(cell, strip, tile_x + 1, tile_y) and bitmap.holds(cell),
    cell => is_passed(cell, strip, tile_x, tile_y) and bitmap.holds(cell),
    cell => stencil.holds(cell) and bitmap.holds(cell),
  )
}

proof fn tally_ends(tally: Tally, north: Int, strip: Strip, field: Bitmap, treated: Bitmap) {
  require tally.is_up_to(-reach, north, strip, field, treated), treated.is_within(field)
  require every cell: Cell { is_passed(cell, strip, -reach, north) == strip.covers(cell) }

  claim tally.done == cells_in(:treated, strip, field, treated)
  claim tally.inside - tally.done == cells_in(:untreated, strip, field, treated)
  claim tally.all - tally.inside == cells_in(:outside, strip, field, treated)

  count_same(
    all_cells(),
    cell => is_passed(cell, strip, -reach, north) and treated.holds(cell),
    cell => is_ground_in(:treated, cell, strip, field, treated),
  )
  counts_add_up(
    all_cells(),
    cell => is_passed(cell, strip, -reach, north) and field.holds(cell),
    cell => is_passed(cell, strip, -reach, north) and treated.holds(cell),
    cell => is_ground_in(:untreated, cell, strip, field, treated),
  )
  counts_add_up(
    all_cells(),
    cell => is_passed(cell, strip, -reach, north),
    cell => is_passed(cell, strip, -reach, north) and field.holds(cell),
    cell => is_ground_in(:outside, cell, strip, field, treated),
  )
}

proof fn survey_counts_what_it_sees(
  ground: GroundAhead,
  sweep: Sweep,
  section: Int,
  field: Bitmap,
  treated: Bitmap,
) {
  require is_survey_of(ground, sweep, section, field, treated)

  about is_survey_of(ground, sweep, section, field, treated)

  claim if sees_only(:untreated, sweep, section, field, treated) {
    ground.untreated > 0 and ground.treated == 0 and ground.outside == 0
  }

  claim if sees_no(:untreated, sweep, section, field, treated) { ground.untreated == 0 }

  if sees_only(:untreated, sweep, section, field, treated) {
    none_ahead(:treated, sweep, section, sweep.pieces, field, treated)
    none_ahead(:outside, sweep, section, sweep.pieces, field, treated)
  }

  if sees_no(:untreated, sweep, section, field, treated) {
    none_ahead(:untreated, sweep, section, sweep.pieces, field, treated)
  }
}

proof fn none_ahead(
  kind: Ground,
  sweep: Sweep,
  section: Int,
  pieces: Int,
  field: Bitmap,
  treated: Bitmap,
) {
  require pieces <= sweep.pieces, sees_no(kind, sweep, section, field, treated)
  decreases pieces

  claim cells_ahead(kind, sweep, section, pieces, field, treated) == 0

  if pieces > 0 {
    none_ahead(kind, sweep, section, pieces - 1, field, treated)
    strip = sweep.swept(pieces - 1, section)

    count_same(all_cells(), cell => is_ground_in(kind, cell, strip, field, treated), _ => false)
  }
}
