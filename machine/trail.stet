// Remembers enough of the last few metres to find the pose that a course is measured from.
import ./motion { Motion, Pose }

// A course is measured over this many metres. Over less, jitter in the heading reads as a turn.
const baseline = 2.0

// A trail has only the latest pose in each box of this many metres east, north and of swing. So
// standing or swinging to and fro doesn't lengthen it, and no pose is far from one that's kept.
const box_size = 0.25

// Wherever the boom goes next, it'll be a baseline from one of two boxes that are this far apart.
const trail_length = 2.0 * baseline + 4.0 * box_size

// A pose, its place in the stream, and the radians turned so far, whole circles included.
pub type Mark { pub readonly pose: Pose, pub readonly number: Int, pub readonly turned: F64 }

pub fn Mark.first(pose: Pose) -> Mark { Mark { pose, number: 0, turned: 0.0 } }

pub fn Mark.is_first(self) -> Bool { @number == 0 }

pub fn Mark.next(self, pose: Pose, turn: F64) -> Mark {
  Mark { pose, number: @number + 1, turned: @turned + turn }
}

pub fn Mark.motion_from(self, earlier: Mark) -> Motion {
  Motion.turning(earlier.pose, @pose, @turned - earlier.turned)
}

// The metres that the middle has moved or the ends have swung, whichever is more.
pub fn Mark.move_or_swing_from(self, earlier: Mark, half_width: F64) -> F64 {
  max(@pose.quick_metres_from(earlier.pose), (@turned - earlier.turned).abs() * half_width)
}

// The ends of a very narrow boom would go right round in one baseline, and two poses don't tell
// which circle that was. So its swing is measured this far from its middle.
fn swing_radius(half_width: F64) -> F64 { max(half_width, baseline / 2.0) }

type Entry { mark: Mark, box: (F64, F64, F64) }

// Nothing before `start` counts. `entries` come after it, oldest first.
pub type Trail { pub readonly start: Mark, entries: List<Entry> }

pub fn Trail.new(start: Mark) -> Trail { Trail { start, entries: [] } }

pub fn Trail.add(edit self, mark: Mark, half_width: F64) {
  radius = swing_radius(half_width)
  box = (box_of(mark.pose.x), box_of(mark.pose.y), box_of(mark.turned * radius))
  if @entries.find_last_where(entry => entry.box == box) is some(at) { _ = @entries.remove(at) }
  @entries.push(Entry { mark, box })
  if @find_latest(trail_length, mark, radius) is some(at) { @entries.remove_range(0, at) }
}

fn box_of(metres: F64) -> F64 { (metres / box_size).floor() }

pub fn Trail.restart_at(edit self, start: Mark) {
  @start = start
  @entries.retain(entry => entry.mark.number > start.number)
}

// The latest mark after the start that's a baseline or more from `mark`.
pub fn Trail.far_behind(self, mark: Mark, half_width: F64) -> Mark? {
  @entries[try @find_latest(baseline, mark, swing_radius(half_width))].mark
}

fn Trail.find_latest(self, metres: F64, mark: Mark, radius: F64) -> Int? {
  @entries.find_last_where(entry => mark.move_or_swing_from(entry.mark, radius) >= metres)
}
