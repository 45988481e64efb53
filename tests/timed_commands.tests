// Each command comes early by its own delay. Runs of ground are in tenths of a metre.
import coverage { Painter, Point, Timing }
import ./driving { all_off, all_on, pose, treatment, turned }
import ./timed {
  go_north, northward, on_from_tick_20, runs, seconds, slow_opening, slow_shutting, timed_job,
}

// Drives from 2 s to 30 s, and counts the changes in the commands, which are alike for all
// sections.
fn changes_on_the_way(edit painter: Painter) -> Int {
  var answers = go_north(edit painter, 20, 300)
  expect answers[0] == all_on and answers.all(answer => answer == all_on or answer == all_off)
  answers.dedup()
  answers.size - 1
}

// The untreated runs, apart from those before the pass and after it.
fn gaps(painter: Painter) -> List<(Int, Int)> {
  runs(painter, :untreated).filter(((south, north)) => south > 0 and north < 2000)
}

test "spreading stops and starts within a move of a band's edges" {
  (timing, doubled, gap) =
    each((slow_opening, (1197, 1200), (998, 1000)), (slow_shutting, (1198, 1200), (997, 1000)))
  var painter = on_from_tick_20(timing, [(100.0, 120.0)])
  expect changes_on_the_way(edit painter) == 2
  expect runs(painter, :repeated) == [doubled] and gaps(painter) == [gap]
}

test "a short stretch of fresh ground between two bands is treated" {
  bands = [(80.0, 100.0), (102.0, 120.0)]
  var painter = on_from_tick_20(slow_opening, bands)
  expect changes_on_the_way(edit painter) == 4
  expect gaps(painter) == [(798, 800), (1018, 1020)]
  expect runs(painter, :repeated) == [(997, 1000), (1197, 1200)]

  painter = on_from_tick_20(slow_shutting, bands)
  expect changes_on_the_way(edit painter) == 4
  expect gaps(painter) == [(797, 800)]
  expect runs(painter, :repeated) == [(998, 1000), (1020, 1042), (1198, 1200)]
}

test "a band that's too narrow to reopen after is doubled" {
  var painter = on_from_tick_20(slow_opening, [(100.0, 102.0)])
  expect changes_on_the_way(edit painter) == 0
  expect painter.totals().repeated == 7200
}

test "a ditch that's too narrow to reopen after is spared, with as little missed as can be" {
  (timing, gap) = each((slow_opening, (998, 1042)), (slow_shutting, (997, 1020)))
  var painter = on_from_tick_20(timing, ditches: [(100.0, 102.0)])
  expect changes_on_the_way(edit painter) == 2
  [before, after] = runs(painter, :once) else panic("the pass isn't in two parts")
  expect (before.1, after.0) == gap
}

test "a gate that's slow to shut opens early for a sliver before a ditch" {
  var painter = on_from_tick_20(slow_shutting, [(80.0, 98.0)], [(100.0, 110.0)])
  expect changes_on_the_way(edit painter) == 4
  expect runs(painter, :repeated) == [(953, 980)] and gaps(painter) == [(797, 800), (997, 1000)]
}

test "a gate that's slow to shut misses a sliver between two ditches" {
  var painter = on_from_tick_20(slow_shutting, ditches: [(90.0, 98.0), (100.0, 110.0)])
  expect changes_on_the_way(edit painter) == 2
  expect gaps(painter) == [(897, 900), (980, 1000)]
}

test "the two limits apply as in untimed driving" {
  var painter = on_from_tick_20(
    Timing { ..slow_opening, treated_limit: 100, outside_limit: 0 },
    [(50.0, 70.0)],
    [(100.0, 110.0)],
  )
  expect changes_on_the_way(edit painter) == 2
  expect runs(painter, :repeated) == [(500, 700)] and gaps(painter) == [(993, 1000), (1100, 1102)]
}

test "every section is off while the machine stands" {
  var painter = on_from_tick_20(slow_opening)
  _ = go_north(edit painter, 20, 100)
  for tick in 101..=300 {
    commands = painter.drive_to(northward(max(100, tick - 100)), seconds(tick))
    expect commands == if 110 <= tick <= 200 { all_off } else { all_on }
  }

  // On moving off it misses a move, and then the opening delay.
  expect gaps(painter) == [(600, 667)] and painter.totals().repeated == 0
}

test "a look that leaves the grid commands the sections off, and its move is painted" {
  var painter = on_from_tick_20(Timing { ..slow_opening, top_speed: 1e9 })
  _ = go_north(edit painter, 20, 100)
  expect painter.drive_to(pose(50.0, 100_000.0, 0.0), 10.1) == all_off
  expect runs(painter, :once) == [(262, 2000)]
}

test "a slow command stands if the machine turns out to be 20 cm short when it acts" {
  var painter = on_from_tick_20(each(slow_opening, slow_shutting), [(50.1, 70.0)], [(100.0, 110.2)])
  var answers = List<List<Bool>>()
  for tick in 20..=300 {
    short = if 72 <= tick < 90 or tick >= 192 { 0.2 } else { 0.0 }
    answers.push(painter.drive_to(pose(50.0, northward(tick).y - short, 0.0), seconds(tick)))
  }

  answers.dedup()
  expect answers.size == 5
}

test "in a turn, forward or back, each section stops where its own arc meets a band" {
  (timing, direction) = (each(slow_opening, slow_shutting), each(1.0, -1.0))
  (start, centre) = (pose(35.0, 80.0, 90.0 - 90.0 * direction), Point { x: 95.0, y: 80.0 })
  var painter = timed_job(timing, [(110.0, 150.0)])
  painter.begin_timed(start, 0.0, timing)
  painter.set_master(true, 0.0)
  for tick in 1..=100 {
    _ = painter.drive_to(
      turned(start, centre, (0.5 * F64(tick) / 60.0).to_degrees()),
      seconds(tick),
    )
  }

  // These are the radii of the middles of the six inner sections.
  for radius in [43.5, 46.5, 49.5, 52.5, 55.5, 58.5] {
    for metres in [-0.7, 0.2] {
      angle = (30.0 / radius).asin() + metres / radius
      expect treatment(painter, 95.0 - radius * angle.cos(), 80.0 + radius * angle.sin()) == :once
    }
  }
}
