// Times ten hours of timed driving, and then the most work that one pose can need. It panics if a
// count or a command is wrong.
import coverage { Boom, Field, Painter, Point, Pose, Timing }

const side = 3600.0

const timing = Timing {
  opening_delay: 1.24,
  shutting_delay: 0.46,
  length: 1.0,
  top_speed: 15.0,
  longest_gap: 2.0,
}

fn begun(sections: Int, settings: Timing) -> Painter {
  corners = [(0.0, 0.0), (side, 0.0), (side, side), (0.0, side)].map(((x, y)) => Point { x, y })
  start = Pose { x: 18.0, y: 0.0, heading: 0.0 }
  var painter = Painter.new(Field.new(corners), Boom.even(36.0, sections), start)
  painter.begin_timed(start, 0.0, settings)
  painter.set_master(true, 0.0)
  painter
}

// Each pass is a jump to 20 m south of the field, and 12 minutes north at 5 m/s.
fn long_day() {
  var painter = begun(12, timing)
  for hour in 0..10 {
    start = Clock.monotonic()
    for pass in 5 * hour..5 * hour + 5 {
      for step in 0..7280 {
        pose = Pose { x: 18.0 + 36.0 * F64(pass), y: 0.5 * F64(step) - 20.0, heading: 0.0 }
        _ = painter.drive_to(pose, 5.0 + 733.0 * F64(pass) + 0.1 * F64(step))
      }
    }

    Console.print("hour {hour + 1}: {(Clock.monotonic() - start) / (5 * 7280)} a pose")
  }

  // Spreading starts 20 cm before the field, and stops 20 cm short of its far side.
  totals = painter.totals()
  if totals.once != 50 * 360 * 35_998 or totals.repeated != 0 { panic("the totals are wrong") }
}

fn longest_view() {
  var painter = begun(1024, Timing { ..timing, opening_delay: 0.0, shutting_delay: 10.0 })
  start = Clock.monotonic()
  for step in 1..=26 {
    commands = painter.drive_to(Pose { ..painter.pose, y: 0.015 * F64(step) }, 0.001 * F64(step))
    if commands != [painter.pose.y >= 0.25; 1024] { panic("a command is wrong") }
  }

  Console.print("the longest view: {(Clock.monotonic() - start) / 26} a pose")
}

fn main() {
  long_day()
  longest_view()
}
