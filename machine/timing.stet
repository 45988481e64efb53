// The settings for timed driving.
import ../ground/problem { Problem }
import ./gate { Delays }
import ./switching { LookAhead, Percent }

const longest_delay = 10.0

// Times are in seconds, and lengths in metres. The delays are from a command until a gate starts or
// stops spreading. `length` and the two limits are as in a LookAhead.
pub data Timing {
  opening_delay: F64,
  shutting_delay: F64,
  length: F64,
  treated_limit: Percent = 50,
  outside_limit: Percent = 50,
  top_speed: F64,
  longest_gap: F64,
}

internal fn Timing.check(self) {
  if not (is_delay(@opening_delay) and is_delay(@shutting_delay)) { fail Problem.bad_delay }
  if not is_positive(@top_speed) { fail Problem.bad_top_speed }
  if not is_positive(@longest_gap) { fail Problem.bad_longest_gap }
}

fn is_delay(seconds: F64) -> Bool { 0.0 <= seconds <= longest_delay }
fn is_positive(number: F64) -> Bool { number > 0.0 and number.is_finite() }

internal fn Timing.delays(self) -> Delays {
  Delays { opening: @opening_delay, shutting: @shutting_delay }
}

// This isn't a method, since callers of the package would see one that's `pub`.
pub fn look_of(timing: Timing, skip: F64) -> LookAhead {
  LookAhead {
    length: timing.length,
    skip,
    treated_limit: timing.treated_limit,
    outside_limit: timing.outside_limit,
  }
}
