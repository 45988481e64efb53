// Paints a sweep into the maps of treated and doubled cells.
import ../raster/cells { Cell }
import ../raster/strips { Cutter, Strip }
import ../raster/tiles { Bitmap }
import ./boom { Sweep }

pub spec fn are_nested(field: Bitmap, treated: Bitmap, doubled: Bitmap) -> Bool {
  treated.is_within(field) and doubled.is_within(treated)
}

// How often a cell has been treated, where 2 stands for twice or more.
pub spec fn times(treated: Bitmap, doubled: Bitmap, cell: Cell) -> Int {
  Int(treated.holds(cell)) + Int(doubled.holds(cell))
}

// What that comes to after some more passes. Ground outside the field isn't recorded.
pub spec fn times_after(
  passes: Int,
  field: Bitmap,
  treated: Bitmap,
  doubled: Bitmap,
  cell: Cell,
) -> Int {
  if field.holds(cell) { min(2, times(treated, doubled, cell) + passes) } else { 0 }
}

// How many strips cover a cell in a sweep's first `pieces`, of the sections that are on.
pub spec fn passes_over(cell: Cell, sweep: Sweep, pieces: Int, sections_on: [Bool]) -> Int {
  claim result >= 0

  if pieces <= 0 { return 0 }
  passes_over(cell, sweep, pieces - 1, sections_on)
    + passes_in_piece(cell, sweep, pieces - 1, sections_on, sections_on.size)
}

spec fn passes_in_piece(
  cell: Cell,
  sweep: Sweep,
  piece: Int,
  sections_on: [Bool],
  sections: Int,
) -> Int {
  claim result >= 0

  if not (0 < sections <= sections_on.size) { return 0 }
  last = sections - 1
  passes_in_piece(cell, sweep, piece, sections_on, last)
    + Int(sections_on[last] and sweep.swept(piece, last).covers(cell))
}

pub simd fn paint(
  sweep: Sweep,
  sections_on: [Bool],
  field: Bitmap,
  edit treated: Bitmap,
  edit doubled: Bitmap,
) {
  proved require are_nested(field, treated, doubled)
  claim are_nested(field, treated, doubled)
  claim every cell: Cell {
    times(treated, doubled, cell) == times_after(
      passes_over(cell, sweep, sweep.pieces, sections_on),
      field,
      old treated,
      old doubled,
      cell,
    )
  }

  var cutter = Cutter.new()
  for piece in 0..sweep.pieces {
    for section, is_on in sections_on {
      invariant every cell: Cell {
        passes = passes_over(cell, sweep, piece, sections_on)
          + passes_in_piece(cell, sweep, piece, sections_on, section)
        times(treated, doubled, cell) == times_after(passes, field, old treated, old doubled, cell)
      }

      if is_on {
        paint_strip(sweep.strip(piece, section), edit cutter, field, edit treated, edit doubled)
      }
    }
  }
}

inline fn paint_strip(
  strip: Strip,
  edit cutter: Cutter,
  field: Bitmap,
  edit treated: Bitmap,
  edit doubled: Bitmap,
) {
  proved require are_nested(field, treated, doubled)
  claim are_nested(field, treated, doubled)
  claim every cell: Cell {
    times(treated, doubled, cell)
      == times_after(Int(strip.covers(cell)), field, old treated, old doubled, cell)
  }

  (south, north) = strip.tile_rows()
  for tile_y in south..north {
    invariant every cell: Cell {
      is_done = strip.covers(cell) and cell.tile_y() < tile_y
      times(treated, doubled, cell)
        == times_after(Int(is_done), field, old treated, old doubled, cell)
    }

    (west, east) = cutter.load(strip, tile_y)
    for tile_x in west..east {
      invariant are_nested(field, treated, doubled)
      invariant every cell: Cell {
        is_done = strip.covers(cell) and cell.is_before(tile_x, tile_y)
        times(treated, doubled, cell)
          == times_after(Int(is_done), field, old treated, old doubled, cell)
      }

      var stencil = cutter.cut(tile_x)
      stencil.clip_to(field)
      if treated.add(edit stencil) { _ = doubled.add(edit stencil) }
    }
  }
}
