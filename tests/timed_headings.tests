// A heading that no machine could have turned to is a false fix.
import coverage { Boom, Timing }
import random
import ./driving { all_on, pose, square_job }
import ./timed { go_north, on_from_start_until, once_and_repeated, slow_opening }

test "one false heading is refused, and the pass goes on as if it hadn't come" {
  var painter = on_from_start_until(99)
  expect painter.drive_to(pose(50.0, 60.0, 170.0), 10.0) fails :false_fix
  answers = go_north(edit painter, 101, 300)
  expect answers.all(answer => answer == all_on)
  expect once_and_repeated(painter) == (515_880, 0)
}

fn is_accepted_after_10_s(y: F64, time: F64, heading: F64) -> Bool {
  var painter = on_from_start_until(100)
  _ = painter.drive_to(pose(50.0, y, heading), time) catch :false_fix { return false }
  true
}

test is_accepted_after_10_s {
  60.5, 10.1, 20.0          => true
  60.5, 10.1, 345.0         => true
  60.5, 10.1, 21.0          => false
  60.5, 10.1, 339.0         => false
  65.0, 11.0, 90.0          => true
  65.0, 11.0, 91.0          => false
  70.0, 12.0, 180.000_000_9 => true
  75.0, 13.0, 180.0         => true
}

test "an untimed move may turn as it likes" {
  var painter = on_from_start_until(99)
  expect painter.move_to(pose(50.0, 60.0, 170.0), all_on) succeeds
}

// This counts in hundredths of a second and tenths of a degree, so that it meets each limit
// exactly.
test "just the turns that are both large and fast are refused, and they change nothing" (
  seed: u32,
) {
  var rng = random.new(Int(seed))
  (epoch, most_laps) = (each(0.0, 1.8e9), each(1, 10_000_000))
  start = pose(10.0, 1.0, 0.0)
  var painter = square_job(20.0, Boom.even(4.0, 2), start)
  painter.begin_timed(start, epoch, Timing { ..slow_opening, opening_delay: 0.0, longest_gap: 1.5 })
  painter.set_master(true, epoch)

  // The twin is given only the poses that should be accepted.
  var twin = copy painter, now = 0, heading = 0
  for _ in 0..30 {
    wait = 1 + rng.below(if rng.below(2) == 0 { 30 } else { 180 })
    turn = [200, 201, 9 * wait, 9 * wait + 1, rng.below(1801)][rng.below(5)]
    next = heading + if rng.below(2) == 0 { turn } else { -turn }
    laps = most_laps * (rng.below(3) - 1)
    to = pose(10.0, 1.0 + F64(now + wait) / 200.0, F64(next + 3600 * laps) / 10.0)
    time = epoch + F64(now + wait) / 100.0
    if wait <= 150 and turn > 200 and turn > 9 * wait {
      expect painter.drive_to(to, time) fails :false_fix
    } else {
      (commands, twin_commands) = (painter.drive_to(to, time), twin.drive_to(to, time))
      expect commands == twin_commands
      (now, heading) = (now + wait, next)
    }

    expect painter.totals() == twin.totals() and painter.pose == twin.pose
  }
}

test "after a jump with a false heading, true poses are refused until it could have turned back" {
  var painter = on_from_start_until(100)
  expect painter.drive_to(pose(50.0, 75.0, 170.0), 13.0) == all_on
  for tick in 131..=148 { expect go_north(edit painter, tick, tick) fails :false_fix }
  expect go_north(edit painter, 149, 149) succeeds
}
