// Ground is written with a letter for each move: f for fresh, t for treated and o for outside.
table verdict_of(letter: u8) -> Verdict {
  'f'  => :fresh
  't'  => :treated
  else => :outside
}

// Plans each move of some ground, whose two ends go on for ever, and says where the gate spreads.
fn spreading_over(ground: [Verdict], quick: Command, lag: Int) -> List<Bool> {
  var spreading = List<Bool>(), slow_acts_at = -100
  for at in -2 * lag..ground.size {
    view =
      List.filled_by(moves_in_view(lag), ahead => ground[(at + ahead).clamp(0, ground.size - 1)])
    pending = if slow_acts_at == at + lag { none } else { some(F64(slow_acts_at - at)) }
    if best_command(view, quick, lag, pending) == quick { slow_acts_at = at + 1 + lag }
    if at >= 0 { spreading.push((at < slow_acts_at) == quick.is_on) }
  }

  spreading
}

// The quick command rules at least four moves.
fn drawn(ground: Str, quick: Command) -> Text {
  spreading = spreading_over(ground.bytes.map(letter => verdict_of(letter)), quick, 3)
  spreading.map(is_on => if is_on { "#" } else { "." }).join("")
}

test drawn {
  "ffttttffffff", :off => "##....######"
  "fftttfffffff", :off => "############"
  "ttttfttttttt", :off => "....#......."
  "ffffofffffff", :off => "####....####"
  "ffttofffffff", :off => "##....######"
  "ftttofffffff", :off => "#....#######"
  "ttfffftttttt", :on  => "..####......"
  "ttfttttttttt", :on  => "..####......"
  "fffftfffffff", :on  => "####.#######"
  "ttttttfooooo", :on  => "...####....."
  "ooofffoooooo", :on  => "............"
  "fffftftttttt", :on  => "######......"
}

// Moves spread outside, missed and doubled, which compare in that order.
fn harms(ground: [Verdict], spreading: [Bool]) -> (Int, Int, Int) {
  var outside = 0, missed = 0, doubled = 0
  for at, is_on in spreading {
    outside += Int(is_on and ground[at] == :outside)
    missed += Int(not is_on and ground[at] == :fresh)
    doubled += Int(is_on and ground[at] == :treated)
  }

  (outside, missed, doubled)
}

// Where the gate spreads for every series of commands that there could be.
fn every_way(moves: Int, quick: Command, lag: Int) -> Set<List<Bool>> {
  var ways = Set<List<Bool>>()
  for quick_bits in 0..1 << (moves + lag) {
    ways.add(List.filled_by(moves, at => ((quick_bits >> at) % (2 << lag) != 0) == quick.is_on))
  }

  ways
}

test "no series of commands does less harm, where the changes in the ground fit in one view" {
  (quick, lag) = (each(Command.all), each(0..=2))
  (size, margin) = (2 * lag + 2, lag + 1)
  ways = every_way(size + 2 * margin, quick, lag)
  for number in 0..3.pow(size) {
    ground = List.filled_by(size + 2 * margin, at => {
      Verdict.all[number / 3.pow((at - margin).clamp(0, size - 1)) % 3]
    })

    found = harms(ground, spreading_over(ground, quick, lag))
    expect (ground, some(found)) == (ground, ways.map(way => harms(ground, way)).min())
  }
}

test "on any ground nothing is spread outside, and fresh ground is missed only near it" (
  ground: List<Verdict>,
) {
  if ground.is_empty() { return }
  lag = each(0, 1, 3, 8)
  for at, is_on in spreading_over(ground, each(Command.all), lag) {
    is_near_outside = ground[max(0, at - lag)..min(at + lag + 1, ground.size)].has(:outside)
    expect if is_on { ground[at] != :outside } else { ground[at] != :fresh or is_near_outside }
  }
}
