// Proves that strips meet with no gap and no false overlap. None of this is compiled.
import ./cells { Cell }
import ./edges { GridPoint, leftness, passes_west, units_per_cell }
import ./strips { Strip }

// Whether this strip starts where `earlier` ended.
pub spec fn follows(later: Strip, earlier: Strip) -> Bool {
  later.old_left == earlier.left and later.old_right == earlier.right
}

// Whether `right` is the strip of the next section along, in the same move.
pub spec fn is_beside(left: Strip, right: Strip) -> Bool {
  right.old_left == left.old_right and right.left == left.right
}

// A cell is inside a ring of corners if an odd number of its sides pass west of the cell.
pub spec fn encloses(ring: [GridPoint; 6], cell: Cell) -> Bool {
  var is_inside = false
  for at in 0..6 {
    is_inside = is_inside != passes_west(ring[at], ring[(at + 1) % 6], cell)
  }

  is_inside
}

// Each cell inside the outline of two consecutive strips is in exactly one of them, even if it's on
// their seam. That outline doesn't mention the seam.
pub proof fn consecutive_strips_leave_no_gap(earlier: Strip, later: Strip, cell: Cell) {
  require follows(later, earlier)

  spec outline = [
    earlier.old_left,
    earlier.old_right,
    earlier.right,
    later.right,
    later.left,
    earlier.left,
  ]
  claim encloses(outline, cell) == (earlier.covers(cell) != later.covers(cell))
}

// The same, for the strips of neighbouring sections.
pub proof fn neighbouring_strips_leave_no_gap(left: Strip, right: Strip, cell: Cell) {
  require is_beside(left, right)

  spec outline = [
    left.old_left,
    left.old_right,
    right.old_right,
    right.right,
    left.right,
    left.left,
  ]
  claim encloses(outline, cell) == (left.covers(cell) != right.covers(cell))
}

// Whether all of a strip's corners are on the line from `a` through `b`, or to the left of it.
pub spec fn keeps_left(strip: Strip, a: GridPoint, b: GridPoint) -> Bool {
  leftness(a, b, strip.old_left.x, strip.old_left.y) >= 0
    and leftness(a, b, strip.old_right.x, strip.old_right.y) >= 0
    and leftness(a, b, strip.left.x, strip.left.y) >= 0
    and leftness(a, b, strip.right.x, strip.right.y) >= 0
}

// Strips on opposite sides of a line, such as their seam, have no cell in common, even if both
// touch the line and cells' centres lie on it.
pub proof fn strips_that_only_touch_never_overlap(
  one: Strip,
  other: Strip,
  a: GridPoint,
  b: GridPoint,
  cell: Cell,
) {
  require a != b, keeps_left(one, a, b), keeps_left(other, b, a)

  claim not (one.covers(cell) and other.covers(cell))

  if one.covers(cell) and other.covers(cell) {
    cells_keep_left(one, a, b, cell)
    cells_keep_left(other, b, a, cell)
  }
}

// A cell on the line belongs to the side that's to the east, or to the north if the line is level.
proof fn cells_keep_left(strip: Strip, a: GridPoint, b: GridPoint, cell: Cell) {
  require a != b, keeps_left(strip, a, b), strip.covers(cell)

  spec side = leftness(a, b, cell.column * units_per_cell, cell.row * units_per_cell)
  claim side > 0 or (side == 0 and (b.y < a.y or (b.y == a.y and a.x < b.x)))

  // The cell has one of the strip's sides to its west, and another to its east.
  side_keeps_left(strip.old_left, strip.old_right, a, b, cell)
  side_keeps_left(strip.old_right, strip.right, a, b, cell)
  side_keeps_left(strip.right, strip.left, a, b, cell)
  side_keeps_left(strip.left, strip.old_left, a, b, cell)
}

proof fn side_keeps_left(p: GridPoint, q: GridPoint, a: GridPoint, b: GridPoint, cell: Cell) {
  require a != b, leftness(a, b, p.x, p.y) >= 0, leftness(a, b, q.x, q.y) >= 0

  spec (x, y) = (cell.column * units_per_cell, cell.row * units_per_cell)
  spec side = leftness(a, b, x, y)
  claim if min(p.y, q.y) <= y < max(p.y, q.y) {
    (if b.y < a.y and passes_west(p, q, cell) { side >= 0 })
      and (if b.y > a.y and not passes_west(p, q, cell) { side > 0 })
      and (if b.y == a.y { side > 0 or (side == 0 and a.x < b.x) })
  }

  // The cell's leftness is that of the point where the side crosses its row, plus a part for how
  // far east of that point it is.
  prove (q.y - p.y) * side
    == (q.y - y) * leftness(a, b, p.x, p.y)
      + (y - p.y) * leftness(a, b, q.x, q.y)
      + (b.y - a.y) * leftness(p, q, x, y)
}
