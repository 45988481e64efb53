// The allowances for rounding when a measure is compared with a limit.
//
// Without them, 4.4 s would be more than 2 s after 2.4 s, and a machine that's doing exactly its
// top speed would have half of its poses refused.
import ./fix { Fix }
import ./motion { Pose }
import ./trail { Mark }

// A number near zero may carry the rounding of the larger ones that the caller worked it out from,
// so this share of a measure is always allowed.
const least_share = 1e-9

// No more than this is, even where the numbers are too coarse to measure anything.
const most_share = 0.001

// A slide or a turn on the spot can seem to go back, but not by this many metres. It's not a share,
// since the true distance is 0.
pub const stray_metres = 0.000_001

// Delays that are a whole number of moves apart can seem to be this much of a move further.
pub const stray_moves = 0.001

// An amount, and the share of it by which it may be out.
pub type Measure { amount: F64, share: F64 }

// For a difference between two numbers of about this size.
fn Measure.of(difference: F64, size: F64) -> Measure {
  share = least_share + 2.0 * F64.epsilon() * size / difference
  Measure { amount: difference, share: if share < most_share { share } else { most_share } }
}

pub fn Measure.metres(from: Pose, to: Pose) -> Measure {
  Measure.of(to.metres_from(from), to.x.abs() + to.y.abs())
}

pub fn Measure.degrees(from: Pose, to: Pose) -> Measure {
  Measure.of(to.degrees_from(from), to.heading.abs() + from.heading.abs())
}

pub fn Measure.seconds(from: Fix, to: Fix) -> Measure {
  Measure.of(to.seconds_from(from), to.time.abs())
}

pub fn Measure.speed(from: Fix, to: Fix) -> Measure {
  share = Measure.seconds(from, to).share + Measure.metres(from.pose, to.pose).share
  Measure { amount: to.speed_from(from), share }
}

pub fn Measure.scaled(self, factor: F64) -> Measure { Measure { ..self, amount: @amount * factor } }

// The most that the amount may really be.
pub fn Measure.at_most(self) -> F64 { @amount * (1.0 + @share) }

// An amount that's at the limit, to within rounding, reaches it and doesn't exceed it.
pub fn Measure.reaches(self, limit: F64) -> Bool { @at_most() >= limit }
pub fn Measure.exceeds(self, limit: F64) -> Bool { @amount * (1.0 - @share) > limit }

// The share by which the radius of a turn may be out. `turned` is rounded again at every pose.
pub fn radius_share(from: Mark, to: Mark) -> F64 {
  turn = Measure.of((to.turned - from.turned).abs(), to.turned.abs() * F64(to.number - from.number))
  Measure.metres(from.pose, to.pose).share + Measure.degrees(from.pose, to.pose).share + turn.share
}
