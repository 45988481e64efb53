// Times a whole job on a round field, with a 36 m boom of 12 sections, cells of 10 cm and a
// position every 40 cm. The argument is the field's size in hectares.
import coverage { Boom, Field, LookAhead, Painter, Point, Pose }
import math { pi, tau }

const width = 36.0
const step = 0.4

fn round_field(radius: F64) -> Field {
  Field.new(List.filled_by(2000, at => {
    angle = tau * F64(at) / 2000.0
    Point { x: radius * angle.cos(), y: radius * angle.sin() }
  }))
}

// Parallel passes that weave a little, so that they leave thin gaps and overlaps.
fn spread(edit painter: Painter, radius: F64, heading: F64) -> Int {
  (sin, cos) = (heading.to_radians().sin(), heading.to_radians().cos())
  look = LookAhead { length: 1.0 }
  var moves = 0
  for pass in 0..count_of(2.0 * radius, width) {
    across = (F64(pass) + 0.5) * width - radius
    half_length = (radius * radius - max(across.abs() - width / 2.0, 0.0).powi(2)).sqrt()
    for at in 0..=count_of(2.0 * half_length, step) {
      along = F64(at) * step - half_length
      phase = along / 20.0 + F64(pass)
      right = across + 0.2 * phase.sin()
      pose = Pose {
        x: along * sin + right * cos,
        y: along * cos - right * sin,
        heading: heading + (0.01 * phase.cos()).to_degrees(),
      }

      if at == 0 {
        painter.jump_to(pose)
      } else {
        painter.move_to(pose, painter.sections_wanted(look))
        moves += 1
      }
    }
  }

  moves
}

fn count_of(length: F64, each: F64) -> Int {
  (length / each).ceil().to_int() else panic("the field was accepted, so it's not that large")
}

fn main() -> u8 {
  hectares = Env.args().first()?.to_float() else {
    Log.line("usage: bench HECTARES")
    return 2
  }

  radius = (hectares * 10_000.0 / pi).sqrt()
  var start = Clock.monotonic()
  field = round_field(radius)
  Console.print("field: {Clock.monotonic() - start}")
  for heading in [0.0, 37.0, 90.0] {
    var painter = Painter.new(field, Boom.even(width, 12), Pose { x: 0.0, y: 0.0, heading })
    start = Clock.monotonic()
    moves = spread(edit painter, radius, heading)
    spreading = Clock.monotonic() - start
    start = Clock.monotonic()
    patches = painter.missed_patches().size + painter.doubled_patches().size
    Console.print(
      "heading {heading}: {moves} moves in {spreading}, {patches} patches in {Clock.monotonic() - start}"
    )
    Console.print("  {painter.totals()} in {painter.tile_bytes() / 1000} kB of tiles")
  }

  0
}
