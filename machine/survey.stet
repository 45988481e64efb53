// Counts the cells ahead of each section.
import ../raster/cells { Cell, all_cells, counts_add_up, reach }
import ../raster/strips { Cutter, Strip, covered_cells_are_in_reach }
import ../raster/tiles { Bitmap, Stencil }
import ./boom { Sweep }
import ./switching { GroundAhead }

part proofs/survey

pub spec type Ground = untreated | treated | outside

pub spec fn ground_at(cell: Cell, field: Bitmap, treated: Bitmap) -> Ground {
  if not field.holds(cell) { :outside } else if treated.holds(cell) { :treated } else { :untreated }
}

// The cells of one kind in a section's first `pieces` strips.
pub spec fn cells_ahead(
  kind: Ground,
  sweep: Sweep,
  section: Int,
  pieces: Int,
  field: Bitmap,
  treated: Bitmap,
) -> Int {
  claim result >= 0

  if pieces <= 0 { return 0 }
  cells_ahead(kind, sweep, section, pieces - 1, field, treated)
    + cells_in(kind, sweep.swept(pieces - 1, section), field, treated)
}

spec fn cells_in(kind: Ground, strip: Strip, field: Bitmap, treated: Bitmap) -> Int {
  all_cells().count(cell => is_ground_in(kind, cell, strip, field, treated))
}

spec fn is_ground_in(
  kind: Ground,
  cell: Cell,
  strip: Strip,
  field: Bitmap,
  treated: Bitmap,
) -> Bool {
  strip.covers(cell) and ground_at(cell, field, treated) == kind
}

// Whether `ground` has the right counts for a section.
pub spec fn is_survey_of(
  ground: GroundAhead,
  sweep: Sweep,
  section: Int,
  field: Bitmap,
  treated: Bitmap,
) -> Bool {
  fresh = cells_ahead(:untreated, sweep, section, sweep.pieces, field, treated)
  done = cells_ahead(:treated, sweep, section, sweep.pieces, field, treated)
  outside = cells_ahead(:outside, sweep, section, sweep.pieces, field, treated)
  if fresh + done + outside > 0 {
    return ground.untreated == fresh and ground.treated == done and ground.outside == outside
  }

  kind = ground_at(far_end(sweep, section), field, treated)
  ground.untreated == Int(kind == :untreated)
    and ground.treated == Int(kind == :treated)
    and ground.outside == Int(kind == :outside)
}

// The cell that stands for strips with no cell's centre in them.
pub spec fn far_end(sweep: Sweep, section: Int) -> Cell {
  (column, row) = sweep.swept(sweep.pieces - 1, section).last_cell()
  Cell { column, row }
}

// Whether a cell is in one of a section's strips, or under their far end.
spec fn is_ahead(cell: Cell, sweep: Sweep, section: Int) -> Bool {
  cell == far_end(sweep, section)
    or any piece in 0..sweep.pieces { sweep.swept(piece, section).covers(cell) }
}

pub spec fn sees_only(
  kind: Ground,
  sweep: Sweep,
  section: Int,
  field: Bitmap,
  treated: Bitmap,
) -> Bool {
  every cell: Cell {
    if is_ahead(cell, sweep, section) { ground_at(cell, field, treated) == kind }
  }
}

pub spec fn sees_no(
  kind: Ground,
  sweep: Sweep,
  section: Int,
  field: Bitmap,
  treated: Bitmap,
) -> Bool {
  every cell: Cell {
    if is_ahead(cell, sweep, section) { ground_at(cell, field, treated) != kind }
  }
}

// Some cells, those of them that are in the field, and those that are treated.
type Tally { all: Int = 0, inside: Int = 0, done: Int = 0 }

pub simd fn survey(
  sweep: Sweep,
  sections: Int,
  field: Bitmap,
  treated: Bitmap,
) -> List<GroundAhead> {
  proved require sweep.pieces >= 1, treated.is_within(field)
  claim result.size == sections
  claim every section, ground in result { is_survey_of(ground, sweep, section, field, treated) }

  var cutter = Cutter.new(), grounds = List.filled(sections, GroundAhead {})
  for section in 0..sections {
    invariant grounds.size == sections
    invariant every done in 0..section { is_survey_of(grounds[done], sweep, done, field, treated) }

    grounds[section] = survey_section(sweep, section, edit cutter, field, treated)
  }

  grounds
}

inline fn survey_section(
  sweep: Sweep,
  section: Int,
  edit cutter: Cutter,
  field: Bitmap,
  treated: Bitmap,
) -> GroundAhead {
  proved require sweep.pieces >= 1, treated.is_within(field)
  claim is_survey_of(result, sweep, section, field, treated)

  var all = 0, inside = 0, done = 0
  for piece in 0..sweep.pieces {
    invariant done == cells_ahead(:treated, sweep, section, piece, field, treated)
    invariant inside - done == cells_ahead(:untreated, sweep, section, piece, field, treated)
    invariant all - inside == cells_ahead(:outside, sweep, section, piece, field, treated)

    tally = tally_strip(sweep.strip(piece, section), edit cutter, field, treated)
    (all, inside, done) = (all + tally.all, inside + tally.inside, done + tally.done)
  }

  // A thin strip can fall between the cells' centres, and its section mustn't flicker for that.
  if all == 0 {
    (column, row) = sweep.strip(sweep.pieces - 1, section).last_cell()
    (all, inside, done) = (1, Int(field.has(column, row)), Int(treated.has(column, row)))
  }

  GroundAhead { untreated: inside - done, treated: done, outside: all - inside }
}

inline fn tally_strip(strip: Strip, edit cutter: Cutter, field: Bitmap, treated: Bitmap) -> Tally {
  proved require treated.is_within(field)
  claim result.done == cells_in(:treated, strip, field, treated)
  claim result.inside - result.done == cells_in(:untreated, strip, field, treated)
  claim result.all - result.inside == cells_in(:outside, strip, field, treated)

  prove every cell: Cell {
    if strip.covers(cell) { cell.is_in_reach() }
  } by {
    covered_cells_are_in_reach(strip, cell)
  }

  var tally = Tally {}
  (south, north) = strip.tile_rows()
  proof tally_starts(strip, south, field, treated)
  for tile_y in south..north {
    // The rows of tiles to the south have been counted, each once.
    invariant tally.is_up_to(-reach, tile_y, strip, field, treated)

    (west, east) = cutter.load(strip, tile_y)
    proof tally_skips(tally, -reach, tile_y, west, tile_y, strip, field, treated)
    for tile_x in west..east {
      // So have those to the west in this row.
      invariant tally.is_up_to(tile_x, tile_y, strip, field, treated)

      stencil = cutter.cut(tile_x)
      next = Tally {
        all: tally.all + stencil.count(),
        inside: tally.inside + stencil.count_in(field),
        done: tally.done + stencil.count_in(treated),
      }

      proof tally_grows(tally, next, stencil, tile_x, tile_y, strip, field, treated)
      tally = next
    }

    proof tally_skips(tally, max(west, east), tile_y, -reach, tile_y + 1, strip, field, treated)
  }

  proof tally_ends(tally, north, strip, field, treated)
  tally
}
