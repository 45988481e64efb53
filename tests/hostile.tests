// Whatever a caller passes, each call returns or fails with a Problem, and the rules still hold.
import coverage { Boom, Field, LookAhead, Painter, Percent, Point, Pose, Timing }
import ../ground/shapes { rectangle }
import ./driving { square_job }

table Odd        | value: F64 {
  nan            | F64.nan()
  infinity       | F64.infinity()
  minus_infinity | -F64.infinity()
  largest        | F64.max_value()
  lowest         | -F64.max_value()
  tiny           | 5e-324
  minus_zero     | -0.0
}

// Most numbers are a few cells, so that most calls get past the checks.
type Number = cells(i8) | quarters(i8) | eighths(i8) | odd(Odd)

fn Number.value(self, cell_size: F64) -> F64 {
  match self {
    :cells(count) => F64(count) * cell_size
    :quarters(count) => F64(count) / 4.0 * cell_size
    :eighths(count) => F64(count) / 8.0 * cell_size
    :odd(odd) => odd.value
  }
}

data Spot { x: Number, y: Number, heading: Number }

fn Spot.point(self, cell_size: F64) -> Point {
  Point { x: @x.value(cell_size), y: @y.value(cell_size) }
}

fn Spot.pose(self, cell_size: F64) -> Pose {
  Pose { x: @x.value(cell_size), y: @y.value(cell_size), heading: @heading.value(3.0) }
}

type Call =
  | move(Spot, [Bool; 2])
  | move_with(Spot, List<Bool>)
  | jump(Spot)
  | look(Number, Number, Percent, Percent)
  | list(Number)
  | read(Spot)
  | mark(List<Spot>)

fn make_call(edit painter: Painter, call: Call, cell_size: F64) {
  match call {
    :move(spot, sections_on) => painter.move_to(spot.pose(cell_size), sections_on)
    :move_with(spot, sections_on) => painter.move_to(spot.pose(cell_size), sections_on)
    :jump(spot) => painter.jump_to(spot.pose(cell_size))
    :look(length, skip, treated_limit, outside_limit) => {
      look = LookAhead {
        length: length.value(cell_size),
        skip: skip.value(cell_size),
        treated_limit,
        outside_limit,
      }

      wanted = painter.sections_wanted(look)
      expect wanted.size == 2
    }
    :list(min_area) => {
      _ = painter.missed_patches(min_area.value(cell_size))
      _ = painter.doubled_patches(min_area.value(cell_size))
    }
    :read(spot) => _ = painter.treatment_at(spot.point(cell_size))
    :mark(spots) => painter.mark_zone(spots.map(spot => spot.point(cell_size)))
  }
}

test "no calls stop the program, and one that's refused changes nothing" (calls: List<Call>) {
  cell_size = each(0.1, 1e-300, 1e306)
  field = Field.new(rectangle(0.0, 0.0, 70.0 * cell_size, 70.0 * cell_size), cell_size: cell_size)
  var painter =
    Painter.new(field, Boom.even(40.0 * cell_size, 2), Pose { x: 0.0, y: 0.0, heading: 0.0 })
  for call in calls {
    (totals, pose) = (painter.totals(), painter.pose)
    make_call(edit painter, call, cell_size) catch _ {
      expect painter.totals() == totals and painter.pose == pose
    }
  }

  expect painter.missed_patches().sum(patch => patch.cells) == painter.totals().untreated
  expect painter.doubled_patches().sum(patch => patch.cells) == painter.totals().repeated
}

// A time is given as a step from the last one that was accepted.
type TimedCall =
  | begin(Spot, Number, [Number; 5])
  | master(Bool, Number)
  | drive(Spot, Number)
  | creep
  | mark([Spot; 3])

fn make_timed_call(
  edit painter: Painter,
  edit now: F64,
  call: TimedCall,
  cell_size: F64,
) -> List<Bool> {
  var commands = List<Bool>(), time = now + 0.5
  match call {
    :begin(spot, step, settings) => {
      timing = Timing {
        opening_delay: settings[0].value(0.1).abs(),
        shutting_delay: settings[1].value(0.1).abs(),
        length: settings[2].value(cell_size).abs(),
        top_speed: settings[3].value(100.0 * cell_size).abs(),
        longest_gap: settings[4].value(1.0).abs(),
      }

      time = now + step.value(1.0)
      painter.begin_timed(spot.pose(cell_size), time, timing)
    }
    :master(is_on, step) => {
      time = now + step.value(0.1)
      painter.set_master(is_on, time)
    }
    :drive(spot, step) => {
      time = now + step.value(0.1)
      commands = painter.drive_to(spot.pose(cell_size), time)
    }
    :creep => commands =
      painter.drive_to(Pose { ..painter.pose, y: painter.pose.y + 2.0 * cell_size }, time)
    :mark(spots) => painter.mark_zone(spots.map(spot => spot.point(cell_size)))
  }

  now = time
  commands
}

test "no timed calls stop the program, and a job goes on as if the refused ones hadn't come" (
  calls: List<TimedCall>,
) {
  cell_size = each(0.1, 1e-300, 1e306)
  field = Field.new(rectangle(0.0, 0.0, 70.0 * cell_size, 70.0 * cell_size), cell_size: cell_size)
  start = Pose { x: 0.0, y: 0.0, heading: 0.0 }
  var painter = Painter.new(field, Boom.even(40.0 * cell_size, 2), start), now = 0.0
  timing = Timing {
    opening_delay: 0.7,
    shutting_delay: 1.2,
    length: cell_size,
    top_speed: 100.0 * cell_size,
    longest_gap: 2.0,
  }

  painter.begin_timed(start, now, timing)
  painter.set_master(true, now)

  var twin = copy painter, twin_now = now
  for call in [TimedCall.creep] + calls + [TimedCall.creep; 4] {
    commands = make_timed_call(edit painter, edit now, call, cell_size) catch _ { continue }
    twin_commands = make_timed_call(edit twin, edit twin_now, call, cell_size)
    expect commands == twin_commands and painter.totals() == twin.totals()
  }
}

test "any field and boom are either refused or can be painted" (
  corners: [Spot; 4],
  hole: [Spot; 3]?,
  widths: [Number; 2],
  size: Odd?,
) {
  cell_size = size?.value else 1.0
  holes: List<List<Point>> = if hole is some(spots) {
    [spots.map(spot => spot.point(cell_size))]
  } else {
    []
  }

  field = Field.new(corners.map(spot => spot.point(cell_size)), holes, cell_size) catch _ { return }
  boom = Boom.new(widths.map(width => width.value(cell_size).abs())) catch _ { return }
  var painter = Painter.new(field, boom, corners[0].pose(cell_size)) catch _ { return }
  painter.move_to(corners[2].pose(cell_size), [true, true]) catch _ {}
  _ = painter.sections_wanted(LookAhead { length: cell_size }) catch _ { [] }
  expect painter.missed_patches().sum(patch => patch.cells) == painter.totals().untreated
}

fn check_section_count(sections: Int) {
  boom = Boom.even(24.0, sections) catch problem {
    expect problem == :bad_boom and not (1 <= sections <= 1024)
    return
  }

  expect 1 <= sections <= 1024
  var painter = square_job(30.0, boom, Pose { x: 15.0, y: 0.0, heading: 0.0 })
  sections_on = painter.sections_wanted(LookAhead { length: 1.0 })
  painter.move_to(Pose { ..painter.pose, y: 1.0 }, sections_on)
  expect painter.totals().once == 2400
}

test "any number of sections is either refused or can be painted" (sections: Int) {
  check_section_count(sections)
}

test "a boom may have 1,024 sections, and no more" {
  check_section_count(each(0, 1, 1024, 1025))
  expect Boom.new(List.filled(1025, 0.1)) fails :bad_boom
}
