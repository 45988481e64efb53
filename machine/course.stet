// Predicts where the boom is going from where it has just been.
import math { tau }
import ./motion { Motion, Pose }

// A course is measured over at least this many metres. Over less, the noise in the positions of a
// machine that's creeping or standing would point it in a new direction each time.
const baseline = 0.25

// No tractor steers on a radius of under this many metres, so a tighter turn is one on the spot.
const tightest_steering = 2.0

// `per_metre` is the last motion that was measured, and the next is measured from `anchor`.
pub type Course { anchor: Pose, per_metre: Motion }

pub fn Course.straight_from(pose: Pose) -> Course {
  Course { anchor: pose, per_metre: Motion { forward: 1.0, rightward: 0.0, turn: 0.0 } }
}

pub fn Course.follow(edit self, pose: Pose, boom_width: F64) {
  moved = Motion.between(@anchor, pose)
  at_middle = moved.forward.hypot(moved.rightward)
  furthest = max(at_middle, moved.turn.abs() * boom_width / 2.0)
  if furthest >= baseline {
    // The middle of a boom that turns on the spot goes nowhere, so then its ends are measured.
    metres = if at_middle < moved.turn.abs() * tightest_steering { furthest } else { at_middle }
    self = Course { anchor: pose, per_metre: moved.scaled(1.0 / metres) }
  }
}

// Holds the course from `pose` for `skip` metres and then `length` more. Returns the two ends of
// that second part, and the motion between them.
pub fn Course.stretch(self, pose: Pose, skip: F64, length: F64) -> (Pose, Pose, Motion) {
  // With no skip it starts at the very pose where the last strip ended, so it has none of its
  // cells.
  from = if skip == 0.0 { pose } else { pose.after(@per_metre.scaled(skip)) }

  // A second time round a circle would only count the same ground again.
  motion = @per_metre.scaled(min(length, tau / @per_metre.turn.abs()))
  (from, from.after(motion), motion)
}
