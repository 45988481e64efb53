// A receiver's noise mustn't switch sections off over fresh ground.
import coverage { LookAhead }
import ./driving { pose, wide_job, wide_job_after_a_leg }

const all_on = [true; 12]
const near = LookAhead { length: 1.0, skip: 1.0 }

fn by_turns(at: Int, degrees: F64) -> F64 {
  if at % 2 == 0 { degrees } else { -degrees }
}

test "a straight pass with 0.6 degrees of jitter misses nothing" {
  (step, calm, jittery) = each((0.3, 10, 300), (0.05, 60, 1800))
  var painter = wide_job(), always_on = wide_job(), answers_with_one_off = 0
  for at in 0..calm + jittery {
    next = pose(50.0, 10.0 + step * F64(at + 1), if at < calm { 0.0 } else { by_turns(at, 0.6) })
    wanted = painter.sections_wanted(near)
    answers_with_one_off += Int(wanted != all_on)
    painter.move_to(next, wanted)
    always_on.move_to(next, all_on)
  }

  expect answers_with_one_off == 0
  expect painter.totals() == always_on.totals()
}

test "standing with a degree of jitter switches no section off" {
  var painter = wide_job_after_a_leg()
  for at in 0..1000 {
    painter.move_to(pose(50.0, 40.0, by_turns(at, 1.0)), [false; 12])
    expect painter.sections_wanted(near) == all_on
  }
}
