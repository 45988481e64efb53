// Measures how fast the boom's middle is going, and how often its poses come.
import ./fix { Fix }
import ./rounding { Measure }

// Speed is measured over this many seconds.
const baseline = 1.0

// Under this many metres a second, the machine is standing.
const least_speed = 0.25

// Among this many gaps between poses, one or two lost poses don't change the median.
const gaps_kept = 5

// Metres a second, and the usual seconds from one pose to the next.
pub data Pace { speed: F64, interval: F64 }

// `earlier` goes back to the last fix that's a baseline before `latest`, or else to the start.
pub type Speedometer { latest: Fix, earlier: Deque<Fix>, gaps: List<F64> }

pub fn Speedometer.new(start: Fix) -> Speedometer {
  Speedometer { latest: start, earlier: Deque(), gaps: [] }
}

pub fn Speedometer.follow(edit self, fix: Fix) {
  @gaps.push(fix.seconds_from(@latest))
  if @gaps.size > gaps_kept { _ = @gaps.remove(0) }
  @earlier.push_back(@latest)
  while @earlier.size > 1 and fix.seconds_from(@earlier[1]) >= baseline { @earlier.pop_front() }
  @latest = fix
}

// Returns none if the machine is standing, or there's nothing to measure yet.
pub fn Speedometer.pace(self) -> Pace? {
  var from = try @earlier.first()
  if @latest.seconds_from(from) > baseline {
    from = from.towards(@earlier.get(1) else @latest, @latest.time - baseline)
  }

  if is_standing(from, @latest) { return none }
  Pace { speed: @latest.speed_from(from), interval: @gaps.sorted()[(@gaps.size - 1) / 2] }
}

pub fn is_standing(from: Fix, to: Fix) -> Bool { not Measure.speed(from, to).reaches(least_speed) }
