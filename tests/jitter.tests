// A receiver's noise mustn't switch sections off over fresh ground.
import coverage { Boom, Field, LookAhead, Painter, Point, Pose, Timing }
import random
import ../ground/shapes { rectangle }
import ./driving { ahead_of, all_off, all_on, aside, pose, wide_job, wide_job_after_a_leg }
import ./timed { seconds, slow_opening }

const near = LookAhead { length: 1.0, skip: 1.0 }

fn by_turns(at: Int, degrees: F64) -> F64 {
  if at % 2 == 0 { degrees } else { -degrees }
}

test "a straight pass with 0.6 degrees of jitter misses nothing" {
  (step, calm, jittery) = each((0.3, 10, 300), (0.05, 60, 1800))
  var painter = wide_job(), always_on = wide_job(), answers_with_one_off = 0
  for at in 0..calm + jittery {
    next = pose(50.0, 10.0 + step * F64(at + 1), if at < calm { 0.0 } else { by_turns(at, 0.6) })
    wanted = painter.sections_wanted(near)
    answers_with_one_off += Int(wanted != all_on)
    painter.move_to(next, wanted)
    always_on.move_to(next, all_on)
  }

  expect answers_with_one_off == 0
  expect painter.totals() == always_on.totals()
}

test "standing with a degree of jitter switches no section off" {
  var painter = wide_job_after_a_leg()
  for at in 0..1000 {
    painter.move_to(pose(50.0, 40.0, by_turns(at, 1.0)), all_off)
    expect painter.sections_wanted(near) == all_on
  }
}

// The degrees of jitter that a 36 m boom stands with open ground on both sides. README.md's limit
// is never more than `jitter` with no skip.
table Limit   | length: F64 | skip: F64 | jitter: F64 | in_first_2_m: F64 {
  half_metre  | 0.5         | 0.0       | 0.25        | 0.15
  one_metre   | 1.0         | 0.0       | 0.5         | 0.2
  two_metres  | 2.0         | 0.0       | 1.0         | 0.3
  with_a_skip | 1.0         | 1.0       | 1.3         | 0.3
}

// The heading's next error, as a share of the limit. It's mostly at the limit, where it does most
// harm, and `odds` is how seldom it changes.
fn next_error(edit rng: random.Rng, error: F64, odds: Int) -> F64 {
  if rng.below(odds) > 0 { return error }
  if rng.below(8) == 0 { 2.0 * rng.float() - 1.0 } else { (1.0).copysign(-error) }
}

test "no jitter within those limits switches a section off on a pass over open ground" (seed: u32) {
  limit = each(Limit.all)
  look = LookAhead { length: limit.length, skip: limit.skip }
  var rng = random.new(Int(seed))
  boom = Boom.even(36.0, if rng.below(4) == 0 { 72 } else { 12 })

  // Along a row of cells, rounding is at its worst.
  heading = if rng.below(2) == 0 { 90.0 * F64(rng.below(4)) } else { 360.0 * rng.float() }
  start = pose(rng.float(), rng.float(), heading)
  (step, odds) = (0.02 + (limit.length - 0.02) * rng.float().powi(3), 1 + rng.below(3).pow(2))
  direction = if rng.below(4) == 0 { -1.0 } else { 1.0 }

  var error = 1.0, metres = 0.0
  first = pose(start.x, start.y, heading + limit.in_first_2_m)
  var painter = Painter.new(Field.new(rectangle(-30.0, -30.0, 30.0, 30.0)), boom, first)
  while metres < 6.0 {
    // It stands still for some poses.
    if rng.below(4) > 0 { metres += step }
    error = next_error(edit rng, error, odds)
    degrees = error * if metres <= 2.0 { limit.in_first_2_m } else { limit.jitter }
    middle = ahead_of(start, direction * metres)
    painter.move_to(pose(middle.x, middle.y, heading + degrees), List.filled(boom.sections(), true))

    // Reversing takes a moment to notice.
    if direction > 0.0 or metres >= 0.5 { expect not painter.sections_wanted(look).has(false) }
  }
}

test "nor does it in timed driving" (seed: u32) {
  limit = each(Limit.half_metre, Limit.one_metre, Limit.two_metres)
  var rng = random.new(Int(seed))
  timing = Timing {
    opening_delay: 2.0 * rng.float().powi(2),
    shutting_delay: 2.0 * rng.float().powi(2),
    length: limit.length,
    top_speed: 25.0,
    longest_gap: 2.0,
  }

  start = pose(rng.float(), rng.float(), 360.0 * rng.float())
  (step, odds) = (0.05 + (limit.length - 0.05) * rng.float().powi(2), 1 + rng.below(3).pow(2))
  first = pose(start.x, start.y, start.heading + limit.in_first_2_m)
  var painter =
    Painter.new(Field.new(rectangle(-120.0, -120.0, 120.0, 120.0)), Boom.even(36.0, 12), first)
  painter.begin_timed(first, 0.0, timing)
  painter.set_master(true, 0.0)

  var error = 1.0, metres = 0.0
  while metres < 6.0 + 10.0 * step * timing.opening_delay {
    metres += step
    error = next_error(edit rng, error, odds)
    degrees = error * if metres <= 2.0 { limit.in_first_2_m } else { limit.jitter }
    middle = ahead_of(start, metres)
    commands =
      painter.drive_to(pose(middle.x, middle.y, start.heading + degrees), 0.1 * metres / step)
    expect commands == [metres >= 0.25; 12]
  }
}

// The degrees of jitter that README.md allows, and those in the first 2 m, for a pass whose speed
// is from `slowest` to `fastest`.
fn readme_limit(timing: Timing, section_width: F64, slowest: F64, fastest: F64) -> (F64, F64) {
  row = Limit.all.last_where(limit => limit.skip == 0.0 and limit.length <= timing.length)
    else panic("the length is at least 0.5 m")
  reach = fastest * max(timing.opening_delay, timing.shutting_delay) + timing.length
  var degrees = min(40.0 * section_width / (reach + 1.0).powi(2), row.jitter)
  if slowest * min(timing.opening_delay, timing.shutting_delay) < 1.0 { degrees /= 2.0 }
  (degrees, degrees / 8.0)
}

// Counts the poses with a section off, on a pass whose left end runs along the boundary at x = 18,
// or along an earlier pass at x = 54.
fn poses_with_one_off(x: F64, timing: Timing, speed: F64, jitter: F64) -> Int {
  field = Field.new(rectangle(0.0, 0.0, 200.0, 1000.0))
  var painter = Painter.new(field, Boom.even(36.0, 12), pose(x - 36.0, 0.0, 0.0)), count = 0
  painter.move_to(pose(x - 36.0, 1000.0, 0.0), all_on)
  painter.begin_timed(pose(x, 10.0, 0.0), 0.0, timing)
  painter.set_master(true, 0.0)
  for tick in 1..=600 {
    heading = if tick <= 20 { 0.0 } else { by_turns(tick, jitter) }
    commands = painter.drive_to(pose(x, 10.0 + speed * seconds(tick), heading), seconds(tick))
    count += Int(commands != all_on)
  }

  count
}

test "README.md rules out a degree at 8 m/s with delays of 2 s, which switches a section off" {
  timing = Timing { ..slow_opening, opening_delay: 2.0, shutting_delay: 2.0, length: 2.0 }
  expect poses_with_one_off(each(18.0, 54.0), timing, 8.0, 1.0) == 288
  expect readme_limit(timing, 3.0, 8.0, 8.0).0 < 1.0
}

test "it allows half a degree at 5 m/s with the usual delays, which doesn't" {
  expect poses_with_one_off(each(18.0, 54.0), slow_opening, 5.0, 0.5) == 0
  expect readme_limit(slow_opening, 3.0, 5.0, 5.0).0 >= 0.5
}

// Fresh ground that's just as wide as the boom, for `metres` ahead of `start` and behind it. It has
// the boundary on one side, and an earlier pass on the other.
fn lane(boom: Boom, start: Pose, metres: F64, is_treated_on_right: Bool) -> Painter {
  rightward = if is_treated_on_right { boom.width } else { -boom.width }
  hole = [(-1.0, -0.5), (1.0, -0.5), (1.0, -1.5), (-1.0, -1.5)].map(((along, across)) => {
    corner = aside(ahead_of(start, along * metres), 90.0, across * rightward)
    Point { x: corner.x, y: corner.y }
  })

  half = (metres + boom.width).ceil()
  field = Field.new(rectangle(-half, -half, half, half), [hole])
  var painter = Painter.new(field, boom, aside(ahead_of(start, -metres), 90.0, rightward))
  painter.move_to(
    aside(ahead_of(start, metres), 90.0, rightward),
    List.filled(boom.sections(), true),
  )
  painter
}

// The limit is tightest at `edges`, so this mostly returns one of those.
fn edge_or(edit rng: random.Rng, edges: [F64], low: F64, high: F64) -> F64 {
  edges.get(rng.below(edges.size + 1)) else (low + (high - low) * rng.float().powi(4))
}

test "no jitter within README.md's limit switches a section off in a lane of fresh ground" (
  seed: u32,
) {
  var rng = random.new(Int(seed))
  width = edge_or(edit rng, [36.0, 36.0], 0.5, 36.0)
  sections = (width / edge_or(edit rng, [0.5, 3.0], 0.5, 36.0)).to_int_clamped(1, 72)
  length = edge_or(edit rng, [0.5, 1.0, 2.0], 0.5, 10.0)
  fastest = 0.6 + 14.4 * rng.float()
  slowest = fastest * edge_or(edit rng, [1.0], 0.5, 1.0)
  delays = List.filled_by(2, _ => edge_or(edit rng, [0.0, 1.001 / slowest], 0.0, 10.0))
  timing = Timing {
    ..slow_opening,
    opening_delay: delays[0],
    shutting_delay: delays[1],
    length,
    longest_gap: 20.0,
  }

  (jitter, in_first_2_m) = readme_limit(timing, width / F64(sections), slowest, fastest)

  // Rounding is at its worst where the lane's edges run just beside a row of the cells' centres.
  heading = if rng.below(2) == 0 { 90.0 * F64(rng.below(4)) } else { 360.0 * rng.float() }
  offset = edge_or(edit rng, [0.0495, 0.0505], 0.0, 1.0)
  start = pose(offset, offset, heading)
  distance = 8.0 + fastest * timing.opening_delay
  furthest_skip = fastest * max(delays[0], delays[1])

  // A long view with close poses is slow, so those are further apart.
  closest = (furthest_skip / 10.0).clamp(0.1, length)
  interval = (closest + (length - closest) * rng.float().powi(2)) / fastest
  var painter = lane(
    Boom.even(width, sections),
    start,
    distance + furthest_skip + 2.0 * length + width / 2.0,
    rng.below(2) == 0,
  )
  painter.begin_timed(Pose { ..start, heading: heading + in_first_2_m }, 0.0, timing)
  painter.set_master(true, 0.0)

  (is_timed, odds) = (rng.below(3) > 0, 1 + rng.below(3).pow(2))
  direction = if rng.below(4) == 0 { -1.0 } else { 1.0 }
  var error = 1.0, metres = 0.0, time = 0.0, speed = fastest
  while metres < distance {
    if rng.below(10) == 0 { speed = slowest + fastest - speed }
    (metres, time) = (metres + speed * interval, time + interval)
    error = next_error(edit rng, error, odds)
    degrees = error * if metres <= 2.0 { in_first_2_m } else { jitter }
    next = Pose { ..ahead_of(start, direction * metres), heading: heading + degrees }
    var commands = List<Bool>()
    if is_timed {
      commands = painter.drive_to(next, time)
    } else {
      painter.move_to(next, List.filled(sections, true))
      commands = painter.sections_wanted(LookAhead { length, skip: speed * delays[rng.below(2)] })
    }

    if metres >= 0.25 { expect not commands.has(false) }
  }
}

test "nor does it when an end sees both its own trail and a row of the earlier pass" {
  (jitter, _) = readme_limit(
    Timing { ..slow_opening, opening_delay: 0.0, shutting_delay: 0.0, length: 2.0 },
    0.5,
    1.0,
    1.0,
  )
  start = pose(0.0505, F64(each(0..10)) / 100.0, 0.0)
  var painter = lane(Boom.even(36.0, 72), start, 20.0, is_treated_on_right: false)
  painter.jump_to(start)
  for (metres, heading) in [(3.0, jitter), (4.75, jitter), (4.999, jitter), (5.001, -jitter)] {
    painter.move_to(Pose { ..ahead_of(start, metres), heading }, [true; 72])
  }

  expect painter.sections_wanted(LookAhead { length: 2.0 }) == [true; 72]
}
