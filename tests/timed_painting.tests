// The map shows the ground that was swept while the gates were really spreading.
import coverage { Point }
import ./driving { all_off, all_on, turned }
import ./timed {
  go_north, northward, on_from_tick_20, once_and_repeated, runs, seconds, slow_opening,
  slow_shutting, timed_job,
}

test "spreading starts and stops a delay after its command, wherever the poses fall" {
  (ticks_apart, epoch) = (each(1, 10), each(0.0, 1.8e9))
  var painter = timed_job(slow_opening)
  painter.begin_timed(northward(0), epoch, slow_opening)
  for at in 1..=140 / ticks_apart {
    tick = at * ticks_apart
    if tick == 20 { painter.set_master(true, epoch + 1.95) }
    commands = painter.drive_to(northward(tick), epoch + seconds(tick))
    expect commands == if 20 <= tick <= 100 { all_on } else { all_off }
    if tick == 100 { painter.set_master(false, epoch + 10.02) }
  }

  expect runs(painter, :once) == [(262, 624)]
  expect once_and_repeated(painter) == (130_320, 0)
}

test "a gate that's shut before it has opened spreads nothing" {
  var painter = on_from_tick_20(slow_opening)
  _ = go_north(edit painter, 20, 25)
  painter.set_master(false, 2.52)
  _ = go_north(edit painter, 26, 140)
  expect once_and_repeated(painter) == (0, 0)
}

test "a gate's spells of spreading join where they overlap" {
  var painter = on_from_tick_20(slow_shutting)
  _ = go_north(edit painter, 20, 25)
  painter.set_master(false, 2.52)
  _ = go_north(edit painter, 26, 29)
  painter.set_master(true, 2.95)
  _ = go_north(edit painter, 30, 100)
  painter.set_master(false, 10.02)
  _ = go_north(edit painter, 101, 140)
  expect runs(painter, :once) == [(223, 663)]
  expect once_and_repeated(painter) == (158_400, 0)
}

test "a gate that changes in a turn paints its part of the arc" {
  var painter = timed_job(slow_opening)
  for tick in 1..=90 {
    if tick == 20 { painter.set_master(true, 1.95) }
    degrees = (5.0 * seconds(tick) / 30.0).to_degrees()
    _ = painter.drive_to(turned(northward(0), Point { x: 80.0, y: 10.0 }, degrees), seconds(tick))
    if tick == 70 { painter.set_master(false, 7.02) }
  }

  (once, repeated) = once_and_repeated(painter)
  expect (once - 76_300).abs() <= 100 and repeated == 0
  expect painter.missed_patches().size == 1
}

test "beginning again keeps the map, shuts the gates and starts a new clock" {
  var painter = on_from_tick_20(slow_opening)
  _ = go_north(edit painter, 20, 50)
  painter.begin_timed(northward(0), 0.0, slow_shutting)
  answers = go_north(edit painter, 1, 100)
  expect answers.all(answer => answer == all_off)
  expect runs(painter, :once) == [(262, 350)]
}

test "an untimed move ends timed driving, unless it's refused" {
  var painter = on_from_tick_20(slow_opening)
  expect painter.move_to(northward(20), [true]) fails :wrong_section_count
  _ = go_north(edit painter, 20, 50)
  if each(true, false) {
    painter.move_to(northward(60), all_off)
  } else {
    painter.jump_to(northward(60))
  }

  expect painter.drive_to(northward(61), 6.1) fails :not_timed
  expect painter.set_master(true, 6.1) fails :not_timed
  expect runs(painter, :once) == [(262, 350)]
}
