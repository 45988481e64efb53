// Spreads a narrow field that runs from corner to corner of the largest square allowed. It panics
// if a count is wrong.
import coverage { Boom, Field, LookAhead, Painter, Point, Pose, Totals }

const side = 524_288
const width = 256

fn point(x: Int, y: Int) -> Point { Point { x: F64(x), y: F64(y) } }

// Drives up the diagonal, from beyond one end of the field to beyond the other.
fn drive(edit painter: Painter, has_control: Bool) {
  painter.jump_to(Pose { x: -500.0, y: -500.0, heading: 45.0 })
  for at in -480..side + 500 by 20 {
    wanted =
      painter.sections_wanted(LookAhead { length: 30.0, treated_limit: 99, outside_limit: 100 })
    painter.move_to(
      Pose { x: F64(at), y: F64(at), heading: 45.0 },
      if has_control { wanted } else { List.filled(8, true) },
    )
  }
}

fn check(painter: Painter, untreated: Int, once: Int, repeated: Int) {
  found = painter.totals()
  if found != Totals { field: side * width, untreated, once, repeated } {
    panic("the totals are wrong")
  }

  if painter.missed_patches().sum(patch => patch.cells) != untreated {
    panic("the missed patches are wrong")
  }

  if painter.doubled_patches().sum(patch => patch.cells) != repeated {
    panic("the doubled patches are wrong")
  }
}

fn main() {
  // Each row has `width` cells.
  corners = [point(0, 0), point(width, 0), point(side, side), point(side - width, side)]
  field = Field.new(corners, cell_size: 1.0)
  var painter = Painter.new(field, Boom.even(400.0, 8), Pose { x: 0.0, y: 0.0, heading: 45.0 })
  check(painter, untreated: side * width, once: 0, repeated: 0)

  // Section control covers it all on the first pass, and then adds nothing.
  for _ in 0..2 {
    drive(edit painter, has_control: true)
    check(painter, untreated: 0, once: side * width, repeated: 0)
  }

  drive(edit painter, has_control: false)
  check(painter, untreated: 0, once: 0, repeated: side * width)
}
