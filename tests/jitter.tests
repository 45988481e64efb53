// README.md's promise to users: on a straight pass over fresh ground, jitter within its limit
// switches no section off, even beside a boundary or an earlier pass.
import coverage { Boom, Field, LookAhead, Painter, Point, Pose, Timing }
import random
import ../ground/shapes { rectangle }
import ./driving { ahead_of, all_on, aside, pose }
import ./jittering { Jitter, JitteryPass, any_heading, by_turns, mostly_forward }
import ./timed { seconds, slow_opening }

// README.md's formula, for a pass whose speed is from `slowest` to `fastest`. Change both together.
fn promised_jitter(timing: Timing, section_width: F64, slowest: F64, fastest: F64) -> Jitter {
  reach = fastest * max(timing.opening_delay, timing.shutting_delay) + timing.length
  var degrees = min(40.0 * section_width / (reach + 1.0).powi(2), most_promised(timing.length))
  if slowest * min(timing.opening_delay, timing.shutting_delay) < 1.0 { degrees /= 2.0 }
  Jitter { degrees, in_first_2_m: degrees / 8.0 }
}

// README.md's table.
fn most_promised(length: F64) -> F64 {
  require length >= 0.5

  if length >= 2.0 { 1.0 } else if length >= 1.0 { 0.5 } else { 0.25 }
}

// Counts the poses with a section off, on a pass whose left end runs along the boundary at x = 18,
// or along an earlier pass at x = 54.
fn poses_with_one_off(x: F64, timing: Timing, speed: F64, jitter: F64) -> Int {
  field = Field.new(rectangle(0.0, 0.0, 200.0, 1000.0))
  var painter = Painter.new(field, Boom.even(36.0, 12), pose(x - 36.0, 0.0, 0.0)), count = 0
  painter.move_to(pose(x - 36.0, 1000.0, 0.0), all_on)
  painter.begin_timed(pose(x, 10.0, 0.0), 0.0, timing)
  painter.set_master(true, 0.0)
  for tick in 1..=600 {
    heading = if tick <= 20 { 0.0 } else { by_turns(tick, jitter) }
    commands = painter.drive_to(pose(x, 10.0 + speed * seconds(tick), heading), seconds(tick))
    count += Int(commands != all_on)
  }

  count
}

test "a degree at 8 m/s with delays of 2 s switches a section off, and isn't promised" {
  timing = Timing { ..slow_opening, opening_delay: 2.0, shutting_delay: 2.0, length: 2.0 }
  expect poses_with_one_off(each(18.0, 54.0), timing, 8.0, 1.0) == 288
  expect promised_jitter(timing, 3.0, 8.0, 8.0).degrees < 1.0
}

test "half a degree at 5 m/s with the usual delays switches no section off, and is promised" {
  expect poses_with_one_off(each(18.0, 54.0), slow_opening, 5.0, 0.5) == 0
  expect promised_jitter(slow_opening, 3.0, 5.0, 5.0).degrees >= 0.5
}

// Fresh ground that's just as wide as the boom, for `metres` ahead of `start` and behind it. It has
// the boundary on one side, and an earlier pass on the other.
fn lane(boom: Boom, start: Pose, metres: F64, is_treated_on_right: Bool) -> Painter {
  rightward = if is_treated_on_right { boom.width } else { -boom.width }
  hole = [(-1.0, -0.5), (1.0, -0.5), (1.0, -1.5), (-1.0, -1.5)].map(((along, across)) => {
    corner = aside(ahead_of(start, along * metres), 90.0, across * rightward)
    Point { x: corner.x, y: corner.y }
  })

  half = (metres + boom.width).ceil()
  field = Field.new(rectangle(-half, -half, half, half), [hole])
  var painter = Painter.new(field, boom, aside(ahead_of(start, -metres), 90.0, rightward))
  painter.move_to(
    aside(ahead_of(start, metres), 90.0, rightward),
    List.filled(boom.sections(), true),
  )
  painter
}

// The limit is tightest at `edges`, so this mostly returns one of those.
fn edge_or(edit rng: random.Rng, edges: [F64], low: F64, high: F64) -> F64 {
  edges.get(rng.below(edges.size + 1)) else (low + (high - low) * rng.float().powi(4))
}

test "no jitter within the promised limit switches a section off in a lane of fresh ground" (
  seed: u32,
) {
  var rng = random.new(Int(seed))
  width = edge_or(edit rng, [36.0, 36.0], 0.5, 36.0)
  sections = (width / edge_or(edit rng, [0.5, 3.0], 0.5, 36.0)).to_int_clamped(1, 72)
  length = edge_or(edit rng, [0.5, 1.0, 2.0], 0.5, 10.0)
  fastest = 0.6 + 14.4 * rng.float()
  slowest = fastest * edge_or(edit rng, [1.0], 0.5, 1.0)
  delays = List.filled_by(2, _ => edge_or(edit rng, [0.0, 1.001 / slowest], 0.0, 10.0))
  timing = Timing {
    ..slow_opening,
    opening_delay: delays[0],
    shutting_delay: delays[1],
    length,
    longest_gap: 20.0,
  }

  jitter = promised_jitter(timing, width / F64(sections), slowest, fastest)

  // Rounding is at its worst where the lane's edges run just beside a row of the cells' centres.
  offset = edge_or(edit rng, [0.0495, 0.0505], 0.0, 1.0)
  start = pose(offset, offset, any_heading(edit rng))
  distance = 8.0 + fastest * timing.opening_delay
  furthest_skip = fastest * max(delays[0], delays[1])

  // A long view with close poses is slow, so those are further apart.
  closest = (furthest_skip / 10.0).clamp(0.1, length)
  interval = (closest + (length - closest) * rng.float().powi(2)) / fastest
  var painter = lane(
    Boom.even(width, sections),
    start,
    distance + furthest_skip + 2.0 * length + width / 2.0,
    rng.below(2) == 0,
  )

  (is_timed, direction) = (rng.below(3) > 0, mostly_forward(edit rng))
  var pass = JitteryPass.new(edit rng, start, direction, jitter), time = 0.0, speed = fastest
  painter.begin_timed(pass.pose(), 0.0, timing)
  painter.set_master(true, 0.0)
  while pass.metres < distance {
    if rng.below(10) == 0 { speed = slowest + fastest - speed }
    pass.advance(edit rng, speed * interval)
    time += interval
    var commands = List<Bool>()
    if is_timed {
      commands = painter.drive_to(pass.pose(), time)
    } else {
      painter.move_to(pass.pose(), List.filled(sections, true))
      commands = painter.sections_wanted(LookAhead { length, skip: speed * delays[rng.below(2)] })
    }

    if pass.metres >= 0.25 { expect not commands.has(false) }
  }
}

test "the promised limit holds when an end sees both its own trail and a row of the earlier pass" {
  timing = Timing { ..slow_opening, opening_delay: 0.0, shutting_delay: 0.0, length: 2.0 }
  jitter = promised_jitter(timing, 0.5, 1.0, 1.0).degrees
  start = pose(0.0505, F64(each(0..10)) / 100.0, 0.0)
  var painter = lane(Boom.even(36.0, 72), start, 20.0, is_treated_on_right: false)
  painter.jump_to(start)
  for (metres, heading) in [(3.0, jitter), (4.75, jitter), (4.999, jitter), (5.001, -jitter)] {
    painter.move_to(Pose { ..ahead_of(start, metres), heading }, [true; 72])
  }

  expect painter.sections_wanted(LookAhead { length: 2.0 }) == [true; 72]
}
