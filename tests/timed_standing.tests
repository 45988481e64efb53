// A machine that's standing, or hasn't yet shown which way it's going, opens no gate.
import ./driving { pose }
import ./timed { all_off, all_on, seconds, slow_opening, slow_shutting, spreading_until, timed_job }

test "a jump at under 0.25 m/s commands every section off, and any other repeats the commands" {
  (y, commands) = each((60.0, all_off), (60.7, all_off), (60.75, all_on), (75.0, all_on))
  var painter = spreading_until(100)
  totals = painter.totals()

  // The speed is from the last pose, whatever the master switch has done since.
  painter.set_master(true, each(10.0, 12.9))
  expect painter.drive_to(pose(50.0, y, 0.0), 13.0) == commands
  expect painter.totals() == totals
}

test "standing with 2 cm of noise commands nothing on, from the start or after a jump" {
  (y, time) = each((10.0, 0.0), (60.0, 13.0))
  var painter = spreading_until(if time > 0.0 { 100 } else { 0 })
  if time > 0.0 { _ = painter.drive_to(pose(50.0, y, 0.0), time) }
  for at in 1..=60 {
    noise = if at % 2 == 1 { 0.02 } else { -0.02 }
    expect painter.drive_to(pose(50.0, y + noise, 0.0), time + F64(at) / 20.0) == all_off
  }
}

test "at 1 m/s the sections come on after 25 cm, and stay on through a jump" {
  var painter = timed_job(slow_opening)
  painter.set_master(true, 0.0)
  for tick in 1..=200 {
    if 100 < tick < 130 { continue }
    commands = painter.drive_to(pose(50.0, 10.0 + seconds(tick), 0.0), seconds(tick))
    expect commands == if tick < 3 { all_off } else { all_on }
  }
}

test "starting in reverse over treated ground commands nothing on" {
  var painter = timed_job(slow_shutting, [(0.0, 100.0)])
  painter.begin_timed(pose(50.0, 100.0, 0.0), 0.0, slow_shutting)
  painter.set_master(true, 0.0)
  for tick in 1..=100 {
    expect painter.drive_to(pose(50.0, 100.0 - seconds(tick), 0.0), seconds(tick)) == all_off
  }

  expect painter.totals().repeated == 0
}
