// Chooses a section's command when its gate's two delays differ.
//
// One command is quick, and the other takes `lag` moves longer to act. So the quick one, even if
// it's taken back at the next pose, rules the ground for `lag + 1` moves. A shorter stretch can't
// be had exactly, and what's best for it depends on its neighbours: a sliver of fresh ground at the
// field's edge needs a gate that's slow to shut to open early. So each pose finds the least harmful
// way through all the ground in view, and gives its first command.
import ./switching { Verdict }

// The longest delay at 100 poses a second. Poses that come faster are planned several to a move.
pub const most_lag = 1000

// The ground in view, move by move, begins where the quick command would act. It reaches far enough
// to show all that comes of putting that command off for `lag` moves.
pub fn moves_in_view(lag: Int) -> Int { 2 * (lag + 1) }

// One move of each harm outweighs a whole view of the one before.
const doubling = 1
const missing = doubling * (moves_in_view(most_lag) + 1)
const spilling = missing * (moves_in_view(most_lag) + 1)

table harm(is_spreading: Bool, ground: Verdict) -> Int {
  true  | :treated => doubling
  false | :fresh   => missing
  true  | :outside => spilling
  _     | _        => 0
}

// `pending` is none if the last command was the quick one. Otherwise it's how many moves into the
// view the slow one acts, which is negative if that's before the view.
pub fn plan(view: [Verdict], quick: Bool, lag: Int, pending: F64?) -> Bool {
  require 0 <= lag < view.size

  (decided, excused) = settled(lag, pending)

  // The least harm from each move on, if the move before it was ruled by the quick command.
  var after_quick = List.filled(view.size + lag + 1, 0)

  // The same from the move in hand for the slow command, and the harm that a quick one does there.
  var after_slow = 0, in_stretch = 0, is_quick_best = false
  for at, ground in reverse view {
    if at >= decided { in_stretch += harm(quick, ground) }
    if view.get(at + lag + 1) is some(beyond) { in_stretch -= harm(quick, beyond) }
    if_quick = in_stretch + after_quick[at + lag + 1]
    if_slow = after_slow + if at >= excused { harm(not quick, ground) } else { 0 }
    after_quick[at] = min(if_slow, harm(quick, ground) + after_quick[at + 1])
    after_slow = min(if_slow, if_quick)

    // In a tie, harm is put off, so that the gate follows an instant one for as long as it can.
    is_quick_best = in_stretch == 0 or if_quick < if_slow
  }

  if is_quick_best { quick } else { not quick }
}

// How many moves at the start of the view don't count against the quick command, and how many don't
// against the slow one, because earlier commands rule them.
//
// Both are rounded in favour of a slow command that's pending, the second with half a move to
// spare. Otherwise a little noise in the speed would undo it as it acts, and spoil `lag` more
// moves.
fn settled(lag: Int, pending: F64?) -> (Int, Int) {
  moves = pending else return (lag, lag)
  (moves.floor().to_int_clamped(0, lag), (moves + 0.5).ceil().to_int_clamped(0, lag))
}
