// Times marking small zones in a small field and in large ones. It panics if a count is wrong, or
// if they take much longer in a large field.
import coverage { Boom, Field, Painter, Point, Pose }

const zones = 400

fn rectangle(west: F64, south: F64, east: F64, north: F64) -> List<Point> {
  [(west, south), (east, south), (east, north), (west, north)].map(((x, y)) => Point { x, y })
}

// Marks squares of 5 m in the field's north-east corner, once that's been spread twice, and returns
// the time that a typical one took.
fn time_zones(east: F64, north: F64) -> Duration {
  start = Pose { x: east - 100.0, y: north - 200.0, heading: 0.0 }
  var painter = Painter.new(Field.new(rectangle(0.0, 0.0, east, north)), Boom.even(200.0, 1), start)
  painter.move_to(Pose { ..start, y: north }, [true])
  painter.move_to(start, [true])
  cells = painter.totals().field

  var times = List<Duration>()
  for at in 0..zones {
    (x, y) = (east - 10.0 * F64(at % 20 + 1), north - 10.0 * F64(at / 20 + 1))
    corners = rectangle(x, y, x + 5.0, y + 5.0)
    before = Clock.monotonic()
    painter.mark_zone(corners)
    times.push(Clock.monotonic() - before)
  }

  totals = painter.totals()
  if totals.field != cells - zones * 2500 or totals.repeated != 4_000_000 - zones * 2500 {
    panic("the totals are wrong")
  }

  times.sort()
  Console.print("{east} m by {north} m: {times[zones / 2]} a zone, and {times[zones - 1]} at most")
  times[zones / 2]
}

fn main() {
  small = time_zones(200.0, 200.0)
  for (east, north) in [(200.0, 52_400.0), (52_400.0, 200.0), (5000.0, 5000.0)] {
    if time_zones(east, north) > small * 5 { panic("a zone takes longer in a large field") }
  }
}
