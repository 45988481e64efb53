// With open ground on both sides, a 36 m boom stands more jitter than README.md promises. These
// figures aren't a promise to users. They're checked so that a change which lowers them is noticed.
import coverage { Boom, Field, LookAhead, Painter, Timing }
import random
import ../ground/shapes { rectangle }
import ./driving { all_off, all_on, pose, wide_job, wide_job_after_a_leg }
import ./jittering { Jitter, JitteryPass, any_heading, by_turns, mostly_forward }

const near = LookAhead { length: 1.0, skip: 1.0 }

test "a straight pass with 0.6 degrees of jitter misses nothing" {
  (step, calm, jittery) = each((0.3, 10, 300), (0.05, 60, 1800))
  var painter = wide_job(), always_on = wide_job(), answers_with_one_off = 0
  for at in 0..calm + jittery {
    next = pose(50.0, 10.0 + step * F64(at + 1), if at < calm { 0.0 } else { by_turns(at, 0.6) })
    wanted = painter.sections_wanted(near)
    answers_with_one_off += Int(wanted != all_on)
    painter.move_to(next, wanted)
    always_on.move_to(next, all_on)
  }

  expect answers_with_one_off == 0
  expect painter.totals() == always_on.totals()
}

test "standing with a degree of jitter switches no section off" {
  var painter = wide_job_after_a_leg()
  for at in 0..1000 {
    painter.move_to(pose(50.0, 40.0, by_turns(at, 1.0)), all_off)
    expect painter.sections_wanted(near) == all_on
  }
}

// The degrees of jitter that each look-ahead stands there.
table OpenGround | length: F64 | skip: F64 | degrees: F64 | in_first_2_m: F64 {
  half_metre     | 0.5         | 0.0       | 0.25         | 0.15
  one_metre      | 1.0         | 0.0       | 0.5          | 0.2
  two_metres     | 2.0         | 0.0       | 1.0          | 0.3
  with_a_skip    | 1.0         | 1.0       | 1.3          | 0.3
}

fn OpenGround.jitter(self) -> Jitter { Jitter { degrees: @degrees, in_first_2_m: @in_first_2_m } }

test "over open ground, the larger jitter switches no section off on an untimed pass" (seed: u32) {
  row = each(OpenGround.all)
  look = LookAhead { length: row.length, skip: row.skip }
  var rng = random.new(Int(seed))
  boom = Boom.even(36.0, if rng.below(4) == 0 { 72 } else { 12 })
  start = pose(rng.float(), rng.float(), any_heading(edit rng))
  step = 0.02 + (row.length - 0.02) * rng.float().powi(3)
  direction = mostly_forward(edit rng)

  var pass = JitteryPass.new(edit rng, start, direction, row.jitter())
  var painter = Painter.new(Field.new(rectangle(-30.0, -30.0, 30.0, 30.0)), boom, pass.pose())
  while pass.metres < 6.0 {
    is_standing = rng.below(4) == 0
    pass.advance(edit rng, if is_standing { 0.0 } else { step })
    painter.move_to(pass.pose(), List.filled(boom.sections(), true))

    // Reversing takes a moment to notice.
    if direction > 0.0 or pass.metres >= 0.5 { expect not painter.sections_wanted(look).has(false) }
  }
}

test "over open ground, the larger jitter switches no section off on a timed pass" (seed: u32) {
  row = each(OpenGround.half_metre, OpenGround.one_metre, OpenGround.two_metres)
  var rng = random.new(Int(seed))
  timing = Timing {
    opening_delay: 2.0 * rng.float().powi(2),
    shutting_delay: 2.0 * rng.float().powi(2),
    length: row.length,
    top_speed: 25.0,
    longest_gap: 2.0,
  }

  start = pose(rng.float(), rng.float(), 360.0 * rng.float())
  step = 0.05 + (row.length - 0.05) * rng.float().powi(2)
  field = Field.new(rectangle(-120.0, -120.0, 120.0, 120.0))

  var pass = JitteryPass.new(edit rng, start, 1.0, row.jitter())
  var painter = Painter.new(field, Boom.even(36.0, 12), pass.pose())
  painter.begin_timed(pass.pose(), 0.0, timing)
  painter.set_master(true, 0.0)
  while pass.metres < 6.0 + 10.0 * step * timing.opening_delay {
    pass.advance(edit rng, step)
    expect painter.drive_to(pass.pose(), 0.1 * pass.metres / step) == [pass.metres >= 0.25; 12]
  }
}
