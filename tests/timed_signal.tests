// Timed driving with bad poses, bad times and bad settings.
import coverage { LookAhead, Painter, Timing }
import ./driving { all_off, all_on, pose, wide_job }
import ./timed {
  go_north, northward, on_from_start_until, on_from_tick_20, once_and_repeated, runs, slow_opening,
  timed_job,
}

// Drives on from a tick until 14 s, with the master switch going off at 10.02 s.
fn finish(edit painter: Painter, tick: Int) {
  _ = go_north(edit painter, tick, 100)
  painter.set_master(false, 10.02)
  _ = go_north(edit painter, 101, 140)
}

test "a false fix is refused, and the next pose paints across it" {
  var painter = on_from_tick_20(slow_opening)
  _ = go_north(edit painter, 20, 59)
  expect painter.drive_to(pose(each(90.0, 1e9), 40.0, 0.0), 6.0) fails :false_fix
  finish(edit painter, 61)
  expect once_and_repeated(painter) == (130_320, 0)
}

test "a pose that's given twice is refused the second time" {
  var painter = on_from_tick_20(slow_opening)
  _ = go_north(edit painter, 20, 70)
  expect painter.drive_to(northward(70), 7.0) fails :bad_time
  finish(edit painter, 71)
  expect once_and_repeated(painter) == (130_320, 0)
}

test "a gap in the poses is left untreated, and the gates carry on" {
  var painter = on_from_tick_20(slow_opening)
  _ = go_north(edit painter, 20, 50)
  expect painter.drive_to(northward(80), 8.0) == all_on
  finish(edit painter, 81)
  expect runs(painter, :once) == [(262, 350), (500, 624)]
  expect once_and_repeated(painter) == (76_320, 0)
}

test "exactly the top speed is accepted, and exactly the longest gap is no jump" {
  var painter = on_from_tick_20(Timing { ..slow_opening, top_speed: 5.0 })
  _ = go_north(edit painter, 20, 24)
  expect painter.drive_to(pose(50.0, 32.000_001, 0.0), 4.4) fails :false_fix
  finish(edit painter, 44)
  expect once_and_repeated(painter) == (130_320, 0)
}

test "a jump repeats the commands wherever it lands, and speed and course start afresh" {
  var painter = on_from_tick_20(slow_opening)
  _ = go_north(edit painter, 20, 50)
  expect painter.drive_to(pose(5000.0, 0.0, 0.0), 8.0) == all_on
  expect painter.drive_to(pose(50.0, 200.0, 180.0), 11.0) == all_on
  expect painter.sections_wanted(LookAhead { length: 1.0, skip: 100.0 }) == all_on
  expect painter.drive_to(pose(50.0, 200.0, 180.0), 11.1) == all_off
  expect runs(painter, :once) == [(262, 350)]
}

test "the master switch works while no poses come" {
  var painter = on_from_tick_20(slow_opening)
  _ = go_north(edit painter, 20, 50)
  painter.set_master(false, 7.9)
  painter.set_master(each(false, true), 7.95)
  expect painter.drive_to(northward(80), 8.0) == all_off
  _ = go_north(edit painter, 81, 90)
  expect runs(painter, :once) == [(262, 350), (500, 518)]
}

test "a time has to be finite and not go back, though the master switch may share a pose's" {
  var painter = on_from_tick_20(slow_opening)
  for time in [1.92, F64.nan(), F64.infinity(), -F64.infinity()] {
    expect painter.drive_to(northward(19), time) fails :bad_time
    expect painter.set_master(true, time) fails :bad_time
  }

  expect painter.drive_to(northward(20), 1.95) == all_on
  painter.set_master(false, 1.95)
  expect painter.begin_timed(northward(0), F64.nan(), slow_opening) fails :bad_time
}

test "switching off with a bad time counts as switching off at the last good one" {
  time = each(9.99, -5.0, F64.nan(), F64.infinity(), -F64.infinity())
  var painter = on_from_start_until(100)
  painter.set_master(false, time)
  expect painter.set_master(true, time) fails :bad_time
  answers = go_north(edit painter, 101, 140)
  expect answers.all(answer => answer == all_off)
  expect runs(painter, :once) == [(167, 623)]
  expect once_and_repeated(painter) == (164_160, 0)
}

test "switching off with a bad time counts from the master switch's own time, if that came last" {
  var painter = on_from_start_until(100)
  painter.set_master(true, 10.08)
  painter.set_master(false, 10.02)
  _ = go_north(edit painter, 101, 140)
  expect runs(painter, :once) == [(167, 627)]
}

test "switching off works after a false time far ahead" {
  var painter = on_from_start_until(100)
  _ = painter.drive_to(northward(101), 1000.0)
  expect painter.set_master(false, 10.2) succeeds
}

test "beginning again is the way out after a false time far ahead" {
  var painter = timed_job(slow_opening)
  _ = painter.drive_to(northward(1), 1e9)
  expect painter.drive_to(northward(2), 0.2) fails :bad_time
  expect painter.set_master(true, 0.2) fails :bad_time
  painter.begin_timed(northward(2), 0.2, slow_opening)
  painter.set_master(true, 0.2)
  expect painter.drive_to(northward(3), 0.3) == all_on
}

test "a pose that an untimed move would refuse is refused even as a jump" {
  var painter = timed_job(slow_opening)
  expect painter.drive_to(pose(F64.infinity(), 10.0, 0.0), each(1.0, 3.0)) fails :not_finite
  expect painter.drive_to(pose(1e9, 10.0, 0.0), 3.0) fails :too_far
  expect painter.begin_timed(pose(50.0, 10.0, F64.nan()), 0.0, slow_opening) fails :not_finite
}

fn begin(edit painter: Painter, timing: Timing) { painter.begin_timed(northward(0), 9.0, timing) }

test "a bad setting is refused, and the drive goes on" {
  var painter = on_from_tick_20(slow_opening)
  _ = go_north(edit painter, 20, 25)
  for delay in [-0.001, 10.001, F64.nan()] {
    expect begin(edit painter, Timing { ..slow_opening, opening_delay: delay }) fails :bad_delay
    expect begin(edit painter, Timing { ..slow_opening, shutting_delay: delay }) fails :bad_delay
  }

  for bad in [0.0, -1.0, F64.infinity(), F64.nan()] {
    expect begin(edit painter, Timing { ..slow_opening, top_speed: bad }) fails :bad_top_speed
    expect begin(edit painter, Timing { ..slow_opening, longest_gap: bad }) fails :bad_longest_gap
  }

  for length in [-1.0, F64.infinity(), F64.nan()] {
    expect begin(edit painter, Timing { ..slow_opening, length }) fails :bad_look_ahead
  }

  expect begin(edit painter, Timing { ..slow_opening, length: 1e9 }) fails :too_far
  finish(edit painter, 26)
  expect once_and_repeated(painter) == (130_320, 0)
}

test "a timed pose is refused until timed driving begins, with delays from 0 to 10 s" {
  var painter = wide_job()
  expect painter.drive_to(northward(1), 0.1) fails :not_timed
  (opening_delay, shutting_delay) = (each(0.0, 10.0), each(0.0, 10.0))
  begin(edit painter, Timing { ..slow_opening, opening_delay, shutting_delay })
  expect painter.drive_to(northward(1), 9.1) == all_off
}

test "a move whose arc leaves the grid after a gate has changed paints none of its parts" {
  var painter = on_from_tick_20(Timing { ..slow_opening, opening_delay: 0.1, top_speed: 1e9 })
  _ = go_north(edit painter, 20, 25)
  for is_on in [false, true] { painter.set_master(is_on, 2.52) }
  _ = go_north(edit painter, 26, 26)
  expect painter.drive_to(pose(100_000.0, 100_000.0, 179.0), 4.6) fails :too_far
  finish(edit painter, 27)
  expect once_and_repeated(painter) == ((624 - 205) * 360, 0)
}

test "a false fix doesn't move the clock, so switching off just before it counts as given" {
  var painter = on_from_start_until(100)
  expect painter.drive_to(pose(90.0, 60.5, 0.0), 10.1) fails :false_fix
  painter.set_master(false, 10.04)
  _ = go_north(edit painter, 102, 140)
  expect runs(painter, :once) == [(167, 625)]
  expect once_and_repeated(painter) == (164_880, 0)
}

test "switching off with a time far ahead moves the clock, until timed driving begins again" {
  var painter = on_from_start_until(100)
  painter.set_master(false, 1000.0)
  expect go_north(edit painter, 101, 101) fails :bad_time
  painter.begin_timed(northward(102), 10.2, slow_opening)
  painter.set_master(true, 10.2)
  expect painter.drive_to(northward(103), 10.3) == all_on
  expect once_and_repeated(painter) == (155_880, 0)
}

test "after a jump to a false position, true poses are refused for another longest gap" {
  var painter = on_from_start_until(60)
  expect painter.drive_to(pose(50.0, 152.5, 0.0), 8.5) == all_on
  for tick in 86..=105 { expect go_north(edit painter, tick, tick) fails :false_fix }
  answers = go_north(edit painter, 106, 140)
  expect answers.all(answer => answer == all_on)
  expect runs(painter, :once) == [(167, 400), (630, 800)]
  expect once_and_repeated(painter) == (145_080, 0)
}
