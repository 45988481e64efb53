// Lays out the largest field allowed, and cuts it in two with one pass. It takes about a minute and
// 500 MB, so the gate doesn't run it. Build it with `stet build slow/largest_field.stet`.
import coverage { Boom, Field, Painter, Point, Pose, Totals }

const side = 524_288

fn main() {
  far = F64(side)
  corners = [(0.0, 0.0), (far, 0.0), (far, far), (0.0, far)].map(((x, y)) => Point { x, y })
  field = Field.new(corners, cell_size: 1.0)
  var painter = Painter.new(field, Boom.even(100.0, 1), Pose { x: 1000.0, y: 0.0, heading: 0.0 })
  painter.move_to(Pose { x: 1000.0, y: far, heading: 0.0 }, [true])

  wanted = Totals {
    field: side * side,
    untreated: side * (side - 100),
    once: side * 100,
    repeated: 0,
  }

  if painter.totals() != wanted { panic("the totals are wrong") }
  if painter.missed_patches().map(patch => patch.cells) != [side * (side - 1050), side * 950] {
    panic("the missed patches are wrong")
  }

  Console.print("ok")
}
