// The slow and obvious way to tell which cells are in a shape. It shares no code with the fast way.
import ./edges { GridPoint }

// How many times a ring of corners winds anticlockwise around a cell's centre.
pub fn winding(ring: [GridPoint], column: Int, row: Int) -> Int {
  x = column * 1024
  y = row * 1024
  var turns = 0
  for index, a in ring {
    b = ring[(index + 1) % ring.size]
    leftness = i128(b.x - a.x) * i128(y - a.y) - i128(b.y - a.y) * i128(x - a.x)
    if a.y <= y < b.y and leftness > 0 { turns += 1 }
    if b.y <= y < a.y and leftness < 0 { turns -= 1 }
  }

  turns
}

// A point near the corner where four tiles meet. It's often exactly on a cell's centre, or a hair
// from it.
pub data Spot { column: Near, row: Near, nudge_x: Nudge, nudge_y: Nudge }

pub type Near = Int where 56 <= it <= 72
pub type Nudge = Int where -512 <= it <= 512

pub fn point_at(spot: Spot) -> GridPoint {
  GridPoint { x: spot.column * 1024 + spot.nudge_x, y: spot.row * 1024 + spot.nudge_y }
}
