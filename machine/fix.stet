// A pose with its time, and how the way from one to the next compares with a limit.
//
// The comparisons allow for rounding. Otherwise 4.4 s would be more than 2 s after 2.4 s, and a
// machine that's doing exactly its top speed would have half of its poses refused.
import ./motion { Motion, Pose }
import ./rounding { rounding }

pub data Fix { pose: Pose, time: F64 }

// Where the boom is at a time on its steady way to `later`.
pub fn Fix.towards(self, later: Fix, time: F64) -> Fix {
  if time == later.time { return later }
  share = (time - @time) / later.seconds_from(self)
  Fix { pose: @pose.after(Motion.between(@pose, later.pose).scaled(share)), time }
}

pub fn Fix.seconds_from(self, earlier: Fix) -> F64 { @time - earlier.time }

// The speed of the boom's middle, in a straight line.
pub fn Fix.speed_from(self, earlier: Fix) -> F64 {
  @pose.metres_from(earlier.pose) / @seconds_from(earlier)
}

pub fn Fix.is_later_than(self, seconds: F64, earlier: Fix) -> Bool {
  @seconds_from(earlier) * (1.0 - @time_rounding(earlier)) > seconds
}

pub fn Fix.is_faster_than(self, speed: F64, earlier: Fix) -> Bool {
  @speed_from(earlier) * (1.0 - @speed_rounding(earlier)) > speed
}

pub fn Fix.is_as_fast_as(self, speed: F64, earlier: Fix) -> Bool {
  @speed_from(earlier) * (1.0 + @speed_rounding(earlier)) >= speed
}

pub fn Fix.turns_more_than(self, degrees: F64, earlier: Fix) -> Bool {
  @pose.degrees_from(earlier.pose) * (1.0 - @pose.turn_rounding(earlier.pose)) > degrees
}

// `rate` is in degrees a second.
pub fn Fix.turns_faster_than(self, rate: F64, earlier: Fix) -> Bool {
  @turns_more_than(rate * @seconds_from(earlier) * (1.0 + @time_rounding(earlier)), earlier)
}

fn Fix.time_rounding(self, earlier: Fix) -> F64 { rounding(@seconds_from(earlier), @time.abs()) }

fn Fix.speed_rounding(self, earlier: Fix) -> F64 {
  @time_rounding(earlier) + @pose.distance_rounding(earlier.pose)
}
