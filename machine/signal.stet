// Judges a fix against the last one that was accepted.
import ./fix { Fix }
import ./rounding { Measure }
import ./timing as timings { Timing }

// No machine turns by more degrees a second than this. Jitter between close poses can seem to, so a
// turn of up to `small_turn` degrees is believed however fast it is.
const top_turn_rate = 90.0
const small_turn = 20.0

// Whether the signal was lost for so long that the way between the two isn't known.
pub fn is_jump(last: Fix, fix: Fix, timing: Timing) -> Bool {
  Measure.seconds(last, fix).exceeds(timing.longest_gap)
}

// A jump is always believed, wherever it lands and whichever way it faces.
pub fn is_false_fix(last: Fix, fix: Fix, timing: Timing) -> Bool {
  not is_jump(last, fix, timing)
    and (is_out_of_reach(last, fix, timing) or is_turned_too_sharply(last, fix))
}

fn is_out_of_reach(last: Fix, fix: Fix, timing: Timing) -> Bool {
  Measure.speed(last, fix).exceeds(timing.top_speed)
}

fn is_turned_too_sharply(last: Fix, fix: Fix) -> Bool {
  turn = Measure.degrees(last.pose, fix.pose)
  turn.exceeds(small_turn)
    and turn.exceeds(Measure.seconds(last, fix).scaled(top_turn_rate).at_most())
}
