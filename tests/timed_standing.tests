// A machine that's standing, or hasn't yet shown which way it's going, opens no gate.
import coverage { Boom, Field, Painter, Timing }
import random
import ../ground/shapes { rectangle }
import ./driving { ahead_of, all_off, all_on, pose }
import ./timed { on_from_start_until, seconds, slow_opening, slow_shutting, timed_job }

test "a jump at under 0.25 m/s commands every section off, and any other repeats the commands" {
  (y, commands) = each((60.0, all_off), (60.7, all_off), (60.75, all_on), (75.0, all_on))
  var painter = on_from_start_until(100)
  totals = painter.totals()

  // The speed is from the last pose, whatever the master switch has done since.
  painter.set_master(true, each(10.0, 12.9))
  expect painter.drive_to(pose(50.0, y, 0.0), 13.0) == commands
  expect painter.totals() == totals
}

test "standing with 2 cm of noise commands nothing on, from the start or after a jump" {
  (y, time) = each((10.0, 0.0), (60.0, 13.0))
  var painter = on_from_start_until(if time > 0.0 { 100 } else { 0 })
  if time > 0.0 { _ = painter.drive_to(pose(50.0, y, 0.0), time) }
  for at in 1..=60 {
    noise = if at % 2 == 1 { 0.02 } else { -0.02 }
    expect painter.drive_to(pose(50.0, y + noise, 0.0), time + F64(at) / 20.0) == all_off
  }
}

test "at 1 m/s the sections come on after 25 cm, and stay on through a jump" {
  var painter = timed_job(slow_opening)
  painter.set_master(true, 0.0)
  for tick in 1..=200 {
    if 100 < tick < 130 { continue }
    commands = painter.drive_to(pose(50.0, 10.0 + seconds(tick), 0.0), seconds(tick))
    expect commands == if tick < 3 { all_off } else { all_on }
  }
}

test "starting in reverse over treated ground commands nothing on" {
  var painter = timed_job(slow_shutting, [(0.0, 100.0)])
  painter.begin_timed(pose(50.0, 100.0, 0.0), 0.0, slow_shutting)
  painter.set_master(true, 0.0)
  for tick in 1..=100 {
    expect painter.drive_to(pose(50.0, 100.0 - seconds(tick), 0.0), seconds(tick)) == all_off
  }

  expect painter.totals().repeated == 0
}

test "backing 25 cm to within rounding over treated ground commands nothing on" (seed: u32) {
  var rng = random.new(Int(seed))
  (north, step) = (each(0.0, 5e6), each(0.05, 0.125, 0.25))
  start = pose(rng.float(), north + rng.float(), 360.0 * rng.float())
  field = Field.new(rectangle(-10.0, north - 10.0, 10.0, north + 10.0))
  var painter = Painter.new(field, Boom.even(4.0, 1), ahead_of(start, -8.0))
  painter.move_to(start, [true])
  painter.begin_timed(start, 0.0, slow_shutting)
  painter.set_master(true, 0.0)
  for tick in 1..=10 {
    expect painter.drive_to(ahead_of(start, -step * F64(tick)), seconds(tick)) == [false]
  }
}

test "a standing machine has no section on, however far apart its noisy poses come" (seed: u32) {
  var rng = random.new(Int(seed))
  ticks = each(0, 1, 20)
  var painter = on_from_start_until(ticks), time = seconds(ticks)
  if rng.below(2) == 0 {
    time += 3.0
    _ = painter.drive_to(ahead_of(painter.pose, 15.0), time)
  }

  // If it was moving, the stop takes up to a second to show.
  (spot, known_at) = (painter.pose, if ticks == 0 { time } else { time + 1.0 })
  longest = 0.01 + 10.0 * rng.float().powi(3)
  for _ in 0..40 {
    time += longest * (0.01 + rng.float())
    noisy = ahead_of(pose(spot.x, spot.y, 360.0 * rng.float()), 0.1 * rng.float())
    commands = painter.drive_to(pose(noisy.x, noisy.y, rng.float()), time) catch :false_fix {
      continue
    }

    expect commands == all_off or time < known_at
  }
}

// The model counts in whole beats and units, so that it meets each limit exactly. A second is 20
// beats, 25 cm is 40 units, and 0.25 m/s is 2 units a beat.
const beat = 0.05
const unit = 0.006_25

// `track` has where the boom was at each beat since the beginning or the last jump.
fn is_moving(track: [Int]) -> Bool {
  second = track.last_items(21)
  (second[second.size - 1] - second[0]).abs() >= 2 * (second.size - 1)
}

fn has_moved_off(track: [Int]) -> Bool { track.any(place => (place - track[0]).abs() >= 40) }

test "through stops, creeping, reversing and jumps, a section is on just when the rules say" (
  seed: u32,
) {
  var rng = random.new(Int(seed))
  (north, epoch) = each((0.0, 0.0), (5e6, 1.8e9))
  start = pose(rng.float(), north + rng.float(), 360.0 * rng.float())
  field = Field.new(rectangle(-200.0, north - 200.0, 200.0, north + 200.0), cell_size: 1.0)
  var painter = Painter.new(field, Boom.even(4.0, 1), start)

  // With this limit, the ground never switches it off.
  painter.begin_timed(start, epoch, Timing { ..slow_opening, treated_limit: 100 })
  var track: List<Int> = [0], now = 0, is_on = false
  for _ in 0..100 {
    is_master_on = rng.below(10) > 0
    painter.set_master(is_master_on, epoch + F64(now) * beat)

    beats = [1, 1, 2, 5, 20, 40, 41, 60][rng.below(8)]
    speed = [-8, -2, 0, 1, 2, 4, 8, 20][rng.below(8)]
    for _ in 0..beats { track.push(track[track.size - 1] + speed) }
    now += beats
    place = track[track.size - 1]
    if beats > 40 {
      track = [place]
      is_on = is_master_on and is_on and speed.abs() >= 2
    } else {
      is_on = is_master_on and is_moving(track) and (is_on or has_moved_off(track))
    }

    expect painter.drive_to(ahead_of(start, F64(place) * unit), epoch + F64(now) * beat) == [is_on]
  }
}

test "a stop just after a jump commands every section off at once, since speed starts afresh" {
  var painter = on_from_start_until(100)
  expect painter.drive_to(pose(50.0, 75.0, 0.0), 13.0) == all_on
  expect painter.drive_to(pose(50.0, 75.0, 0.0), 13.1) == all_off
}
