// Spreads a small field twice along the same route, first with every section always on and then
// with section control, and prints a map and a report for each.
import coverage { Boom, Field, LookAhead, Painter, Patch, Point, Pose }

// Metres between positions, as at 9 km/h with ten of them a second.
const step = 0.25

fn field_with_pond() -> Field {
  boundary = points([(0.0, 0.0), (144.0, 0.0), (144.0, 72.0), (0.0, 120.0)])
  pond = points([(78.0, 40.0), (86.0, 34.0), (94.0, 42.0), (86.0, 52.0)])
  Field.new(boundary, holes: [pond], cell_size: 0.1)
}

fn points(pairs: [(F64, F64)]) -> List<Point> { pairs.map(((x, y)) => Point { x, y }) }

// Adds poses for some metres of driving, in which the machine turns clockwise by `degrees`.
fn drive(edit route: List<Pose>, metres: F64, degrees: F64 = 0.0) {
  steps = (metres / step).ceil().to_int() else panic("the route is short")
  (length, turn) = (metres / F64(steps), degrees / F64(steps))
  for _ in 0..steps {
    last = route[route.size - 1]
    angle = (last.heading + turn / 2.0).to_radians()
    (x, y) = (last.x + length * angle.sin(), last.y + length * angle.cos())
    route.push(Pose { x, y, heading: last.heading + turn })
  }
}

// A turn on a radius of 8 m, so that the inner end of the 24 m boom goes backward.
fn corner(edit route: List<Pose>, degrees: F64) {
  drive(edit route, 8.0 * degrees.abs().to_radians(), degrees)
}

// Goes once around the edge, and then up and down. One pass is driven 3 m too wide.
fn plan_route() -> List<Pose> {
  var route: List<Pose> = [Pose { x: 12.0, y: 0.0, heading: 0.0 }]
  for (metres, degrees) in [(92.2, 108.4), (109.6, 71.6), (37.6, 90.0), (80.0, 90.0)] {
    drive(edit route, metres)
    corner(edit route, degrees)
  }

  for (metres, across, degrees) in [(66.0, 8.0, 90.0), (66.0, 11.0, -90.0), (50.0, 5.0, 90.0)] {
    drive(edit route, metres)
    corner(edit route, degrees)
    drive(edit route, across)
    corner(edit route, degrees)
  }

  drive(edit route, 56.0)
  route
}

fn spread(route: [Pose], has_control: Bool) -> Painter {
  var painter = Painter.new(field_with_pond(), Boom.even(24.0, 12), start: route[0])
  look = LookAhead { length: 0.5, treated_limit: 50 }
  for pose in route[1..] {
    sections = if has_control { painter.sections_wanted(look) } else { List.filled(12, true) }
    painter.move_to(pose, sections)
  }

  painter
}

// Each character shows one point, and they're 2 m apart across and 4 m apart down.
fn print_map(painter: Painter) {
  for row in reverse 0..30 {
    var line = ""
    for column in 0..72 {
      point = Point { x: F64(column) * 2.0 + 1.0, y: F64(row) * 4.0 + 2.0 }
      line.push(match painter.treatment_at(point) {
        none => ' '
        some(:untreated) => 'o'
        some(:once) => '.'
        some(:repeated) => '#'
      })
    }

    Console.print(line.trim_end())
  }
}

fn print_patches(kind: Str, patches: [Patch]) {
  for patch in patches.first_items(3) {
    place = "({patch.inside.x.to_fixed(0)}, {patch.inside.y.to_fixed(0)})"
    Console.print("  {kind}: {patch.area.to_fixed(0)} m2 at {place}")
  }
}

fn print_report(title: Str, painter: Painter) {
  Console.print("{title} (o missed, . once, # doubled)")
  print_map(painter)
  totals = painter.totals()
  areas = [totals.field, totals.untreated, totals.repeated].map(
    cells => painter.area_of(cells).to_fixed(0)
  )
  Console.print("Of {areas[0]} m2, {areas[1]} were missed and {areas[2]} doubled.")
  print_patches("missed", painter.missed_patches(min_area: 1.0))
  print_patches("doubled", painter.doubled_patches(min_area: 1.0))
}

fn main() {
  route = plan_route()
  print_report("Always on", spread(route, has_control: false))
  Console.print("")
  print_report("With section control", spread(route, has_control: true))
}
