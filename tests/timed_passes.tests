// Straight timed passes with any delays, at any speed, and with noise.
import coverage { LookAhead, Painter, Timing }
import random
import ./driving { between, pose }
import ./timed { northward, slow_opening, timed_job }

fn any_delays(edit rng: random.Rng) -> Timing {
  delays = List.filled_by(2, _ => if rng.below(2) == 0 {
    0.5 * F64(rng.below(4))
  } else {
    1.5 * rng.float()
  })

  Timing { ..slow_opening, opening_delay: delays[0], shutting_delay: delays[1] }
}

// A pass north from y = 10 to 90. Each pose is out by up to `noise` metres, and comes early or late
// by up to `unevenness` seconds.
type Pass { speed: F64, interval: F64, noise: F64 = 0.0, unevenness: F64 = 0.0 }

// Each y where an instant gate opens or shuts.
fn instant_changes(take painter: Painter, pass: Pass) -> List<F64> {
  var changes = List<F64>()
  painter.jump_to(northward(0))
  while painter.pose.y < 90.0 {
    wanted = painter.sections_wanted(LookAhead { length: 1.0 })
    if wanted[5] != (changes.size % 2 == 1) { changes.push(painter.pose.y) }
    painter.move_to(pose(50.0, painter.pose.y + pass.speed * pass.interval, 0.0), wanted)
  }

  changes
}

// Each y where a change of command acts.
fn timed_changes(
  take painter: Painter,
  timing: Timing,
  pass: Pass,
  edit rng: random.Rng,
) -> List<F64> {
  var changes = List<F64>(), due = 0.0
  painter.set_master(true, 0.0)
  while painter.pose.y < 90.0 {
    due += pass.interval
    time = due + between(edit rng, -pass.unevenness, pass.unevenness)
    y = 10.0 + pass.speed * time
    is_on =
      painter.drive_to(pose(50.0, y + between(edit rng, -pass.noise, pass.noise), 0.0), time)[5]
    delay = if is_on { timing.opening_delay } else { timing.shutting_delay }
    if is_on != (changes.size % 2 == 1) { changes.push(y + pass.speed * delay) }
  }

  changes
}

// Two bands or ditches, with fresh ground between them. Each stretch is at least `least` metres
// long, and longer by the difference in the delays if the gate needs that.
fn job_with_stretches(timing: Timing, pass: Pass, least: F64, edit rng: random.Rng) -> Painter {
  lag = (timing.opening_delay - timing.shutting_delay) * pass.speed
  var bands = List<(F64, F64)>(), ditches = List<(F64, F64)>(), north = 30.0
  for _ in 0..2 {
    south = north + max(-lag, 0.0) + least + 2.0 * rng.float()
    north = south + max(lag, 0.0) + least + 2.0 * rng.float()
    if rng.below(2) == 0 { bands.push((south, north)) } else { ditches.push((south, north)) }
  }

  timed_job(timing, bands, ditches)
}

test "spreading starts and stops within one move of where an instant gate's would" (seed: u32) {
  var rng = random.new(Int(seed))
  timing = any_delays(edit rng)
  pass = Pass { speed: between(edit rng, 2.0, 5.0), interval: between(edit rng, 0.1, 0.2) }
  move = pass.speed * pass.interval
  painter = job_with_stretches(timing, pass, max(move, 0.6) + 0.2, edit rng)
  (instant, timed) =
    (instant_changes(painter, pass), timed_changes(painter, timing, pass, edit rng))
  expect instant.size == 5 and timed.size == 5
  for at in 1..5 { expect (timed[at] - instant[at]).abs() <= move }
}

test "noise in the positions and the times makes no command flicker" (seed: u32) {
  var rng = random.new(Int(seed))
  timing = any_delays(edit rng)
  pass = Pass { speed: between(edit rng, 3.0, 8.0), interval: 0.1, noise: 0.02, unevenness: 0.005 }
  changes = timed_changes(job_with_stretches(timing, pass, 2.0, edit rng), timing, pass, edit rng)
  expect changes.size == 5
}
