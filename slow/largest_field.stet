// Lays out the largest field allowed, cuts it in two with one pass, and marks zones in it. It takes
// about a minute and 600 MB, so the gate doesn't run it. Build it with
// `stet build slow/largest_field.stet`.
import coverage { Boom, Field, Painter, Point, Pose, Totals }

const side = 524_288

fn square(low: F64, high: F64) -> List<Point> {
  [(low, low), (high, low), (high, high), (low, high)].map(((x, y)) => Point { x, y })
}

fn mark(edit painter: Painter, name: Str, corners: [Point]) {
  start = Clock.monotonic()
  painter.mark_zone(corners)
  Console.print("{name}: {Clock.monotonic() - start}")
}

fn main() {
  far = F64(side)
  field = Field.new(square(0.0, far), cell_size: 1.0)
  var painter = Painter.new(field, Boom.even(100.0, 1), Pose { x: 1000.0, y: 0.0, heading: 0.0 })
  painter.move_to(Pose { x: 1000.0, y: far, heading: 0.0 }, [true])

  wanted = Totals {
    field: side * side,
    untreated: side * (side - 100),
    once: side * 100,
    repeated: 0,
  }

  if painter.totals() != wanted { panic("the totals are wrong") }
  if painter.missed_patches().map(patch => patch.cells) != [side * (side - 1050), side * 950] {
    panic("the missed patches are wrong")
  }

  mark(edit painter, "a small zone", square(far - 100.0, far - 50.0))
  if painter.totals().field != side * side - 2500 { panic("the small zone is wrong") }

  // This leaves the first row and the first column.
  mark(edit painter, "the largest zone", square(1.0, 2.0 * far))
  left = Totals { field: 2 * side - 1, untreated: 2 * side - 101, once: 100, repeated: 0 }
  if painter.totals() != left { panic("the largest zone is wrong") }

  Console.print("ok")
}
