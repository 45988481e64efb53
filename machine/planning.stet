// Chooses each section's command, early enough for its gate's delays.
//
// One command is quick, and the other takes `lag` moves longer to act. So the quick one, even if
// it's taken back at the next pose, rules the ground for `lag + 1` moves. A shorter stretch can't
// be had exactly, and what's best for it depends on its neighbours: a sliver of fresh ground at the
// field's edge needs a gate that's slow to shut to open early. So each pose finds the least harmful
// way through all the ground in view, and gives its first command.
import ./gate { Gate }
import ./rounding { stray_moves }
import ./speedometer { Pace }
import ./switching { LookAhead, Verdict }
import ./timing as timings { Timing, look_of }

// The longest delay at 100 poses a second. Poses that come faster are planned several to a move.
const most_lag = 1000

table Command | is_on: Bool {
  on          | true
  off         | false
}

fn Command.opposite(self) -> Command {
  if @is_on { :off } else { :on }
}

// Says which sections should be on at the time `now`. `judge` gives each section's verdict on the
// ground of one look.
pub fn plan(
  gates: [Gate],
  timing: Timing,
  pace: Pace,
  now: F64,
  judge: fn(LookAhead) -> List<Verdict>,
) -> List<Bool> {
  schedule = Schedule.new(timing, pace.interval)
  looks = List.filled_by(moves_in_view(schedule.lag), move => {
    judge(look_of(timing, pace.speed * schedule.seconds_to(move)))
  })

  List.filled_by(gates.size, section => {
    view = looks.map(look => look[section])
    best_command(view, schedule.quick, schedule.lag, schedule.pending(gates[section], now)).is_on
  })
}

// When the moves in view are reached, in seconds. The quick command acts after `sooner`, and the
// slow one after `later`. The `lag` moves between are squeezed to `step` each, so that one look is
// exactly at each delay. `interval` is the usual time between poses.
type Schedule { quick: Command, sooner: F64, later: F64, lag: Int, step: F64, interval: F64 }

fn Schedule.new(timing: Timing, interval: F64) -> Schedule {
  quick: Command = if timing.opening_delay < timing.shutting_delay { :on } else { :off }
  sooner = min(timing.opening_delay, timing.shutting_delay)
  later = max(timing.opening_delay, timing.shutting_delay)
  lag = ((later - sooner) / interval - stray_moves).ceil().to_int_clamped(0, most_lag)
  Schedule { quick, sooner, later, lag, step: (later - sooner) / F64(max(lag, 1)), interval }
}

fn Schedule.seconds_to(self, move: Int) -> F64 {
  if move < @lag { return @sooner + F64(move) * @step }
  @later + F64(move - @lag) * max(@step, @interval)
}

// If a gate's last command was the slow one, this is how many moves into the view that acts, which
// is negative if that's before the view. With no lag, neither command is slow and `step` may be 0.
fn Schedule.pending(self, gate: Gate, now: F64) -> F64? {
  if @lag == 0 or gate.is_on == @quick.is_on { return none }
  F64(@lag) - (now - gate.since) / @step
}

// The ground in view, move by move, begins where the quick command would act. It reaches far enough
// to show all that comes of putting that command off for `lag` moves.
fn moves_in_view(lag: Int) -> Int { 2 * (lag + 1) }

// One move of each harm outweighs a whole view of the one before.
const doubling = 1
const missing = doubling * (moves_in_view(most_lag) + 1)
const spilling = missing * (moves_in_view(most_lag) + 1)

table harm(command: Command, ground: Verdict) -> Int {
  :on  | :treated => doubling
  :off | :fresh   => missing
  :on  | :outside => spilling
  _    | _        => 0
}

// The first command of the least harmful way through one section's view.
fn best_command(view: [Verdict], quick: Command, lag: Int, pending: F64?) -> Command {
  require 0 <= lag < view.size

  slow = quick.opposite()
  (decided, excused) = settled(lag, pending)

  // The least harm from each move on, if the move before it was ruled by the quick command.
  var after_quick = List.filled(view.size + lag + 1, 0)

  // The same from the move in hand for the slow command, and the harm that a quick one does there.
  var after_slow = 0, in_stretch = 0, is_quick_best = false
  for at, ground in reverse view {
    if at >= decided { in_stretch += harm(quick, ground) }
    if view.get(at + lag + 1) is some(beyond) { in_stretch -= harm(quick, beyond) }
    if_quick = in_stretch + after_quick[at + lag + 1]
    if_slow = after_slow + if at >= excused { harm(slow, ground) } else { 0 }
    after_quick[at] = min(if_slow, harm(quick, ground) + after_quick[at + 1])
    after_slow = min(if_slow, if_quick)

    // In a tie, harm is put off, so that the gate follows an instant one for as long as it can.
    is_quick_best = in_stretch == 0 or if_quick < if_slow
  }

  if is_quick_best { quick } else { slow }
}

// How many moves at the start of the view don't count against the quick command, and how many don't
// against the slow one, because earlier commands rule them.
//
// Both are rounded in favour of a slow command that's pending, the second with half a move to
// spare. Otherwise a little noise in the speed would undo it as it acts, and spoil `lag` more
// moves.
fn settled(lag: Int, pending: F64?) -> (Int, Int) {
  moves = pending else return (lag, lag)
  (moves.floor().to_int_clamped(0, lag), (moves + 0.5).ceil().to_int_clamped(0, lag))
}
