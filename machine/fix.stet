// A pose with its time.
import ./motion { Motion, Pose }

pub data Fix { pose: Pose, time: F64 }

// Where the boom is at a time on its steady way to `later`.
pub fn Fix.towards(self, later: Fix, time: F64) -> Fix {
  if time == later.time { return later }
  share = (time - @time) / later.seconds_from(self)
  Fix { pose: @pose.after(Motion.between(@pose, later.pose).scaled(share)), time }
}

pub fn Fix.seconds_from(self, earlier: Fix) -> F64 { @time - earlier.time }

// The speed of the boom's middle, in a straight line.
pub fn Fix.speed_from(self, earlier: Fix) -> F64 {
  @pose.metres_from(earlier.pose) / @seconds_from(earlier)
}
