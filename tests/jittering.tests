// Helpers for the tests of jitter in the heading.
import coverage { Pose }
import random
import ./driving { ahead_of }

// The most degrees that the heading is out either way, and the most in a pass's first 2 m.
pub data Jitter { degrees: F64, in_first_2_m: F64 }

pub fn by_turns(at: Int, degrees: F64) -> F64 {
  if at % 2 == 0 { degrees } else { -degrees }
}

// A straight pass with true positions and a jittery heading. `direction` is 1 for forward and -1
// for reverse. `error` is the heading's, as a share of the limit, and `odds` is how seldom that
// changes.
pub type JitteryPass {
  start: Pose,
  direction: F64,
  jitter: Jitter,
  odds: Int,
  error: F64 = 1.0,
  pub readonly metres: F64 = 0.0,
}

pub fn JitteryPass.new(
  edit rng: random.Rng,
  start: Pose,
  direction: F64,
  jitter: Jitter,
) -> JitteryPass {
  JitteryPass { start, direction, jitter, odds: 1 + rng.below(3).pow(2) }
}

// The pose that the receiver gives.
pub fn JitteryPass.pose(self) -> Pose {
  limit = if @metres <= 2.0 { @jitter.in_first_2_m } else { @jitter.degrees }
  Pose { ..ahead_of(@start, @direction * @metres), heading: @start.heading + @error * limit }
}

// The error is mostly at the limit, where it does most harm.
pub fn JitteryPass.advance(edit self, edit rng: random.Rng, metres: F64) {
  @metres += metres
  if rng.below(@odds) > 0 { return }
  @error = if rng.below(8) == 0 { 2.0 * rng.float() - 1.0 } else { (1.0).copysign(-@error) }
}

// Along a row of cells, rounding is at its worst, so half of the headings are there.
pub fn any_heading(edit rng: random.Rng) -> F64 {
  if rng.below(2) == 0 { 90.0 * F64(rng.below(4)) } else { 360.0 * rng.float() }
}

pub fn mostly_forward(edit rng: random.Rng) -> F64 {
  if rng.below(4) == 0 { -1.0 } else { 1.0 }
}
