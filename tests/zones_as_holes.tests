// Compares a job whose zones are marked on the way with one that had them as holes from the start.
import coverage { Boom, Field, LookAhead, Painter, Point, Pose }
import random
import ../ground/shapes { rectangle }
import ./driving { ahead_of, all_off, all_on, between, pose, treatment }
import ./timed { go_north, on_from_tick_20, runs, slow_opening, slow_shutting }

// The field is three tiles across, in cells of 1 m, and its origin isn't a whole number of them.
const side = 150
const boundary = rectangle(-0.3, -0.2, 149.7, 149.8)

type Move { to: Pose, sections_on: List<Bool> }

fn job_after(moves: [Move], holes: [List<Point>]) -> Painter {
  field = Field.new(boundary, holes, cell_size: 1.0)
  var painter = Painter.new(field, Boom.even(120.0, 4), pose(75.0, 0.0, 0.0))
  for move in moves { painter.move_to(move.to, move.sections_on) }
  painter
}

fn random_move(edit rng: random.Rng, from: Pose) -> Move {
  to = ahead_of(from, between(edit rng, -40.0, 110.0))
  Move {
    to: Pose { ..to, heading: to.heading + between(edit rng, -40.0, 40.0) },
    sections_on: List.filled_by(4, _ => rng.below(6) > 0),
  }
}

// A rectangle, which may take whole tiles, or a ring that may cross itself. Neither reaches the
// field's eastern edge, so some cells are always left.
fn random_zone(edit rng: random.Rng) -> List<Point> {
  corners = List.filled_by(3 + rng.below(5), _ => Point {
    x: between(edit rng, -60.0, 145.0),
    y: between(edit rng, -60.0, 210.0),
  })

  (a, b) = (corners[0], corners[1])
  if rng.below(2) == 0 { rectangle(a.x, a.y, b.x, b.y) } else { corners }
}

test "a job with zones looks ahead, paints and reports as if they'd been holes" (seed: u32) {
  var rng = random.new(Int(seed))
  var moves = List<Move>(), holes: List<List<Point>> = [random_zone(edit rng)]
  var painter = job_after(moves, holes)
  for _ in 0..4 {
    move = random_move(edit rng, painter.pose)
    painter.move_to(move.to, move.sections_on)
    moves.push(move)
    zone = random_zone(edit rng)
    painter.mark_zone(zone)
    holes.push(zone)

    twin = job_after(moves, holes)
    look = LookAhead { length: between(edit rng, 0.0, 60.0), skip: between(edit rng, 0.0, 20.0) }
    expect painter.ground_ahead(look) == twin.ground_ahead(look)
    expect painter.pose == twin.pose and painter.totals() == twin.totals()
  }

  twin = job_after(moves, holes)
  expect painter.missed_patches() == twin.missed_patches()
  expect painter.doubled_patches() == twin.doubled_patches()
  expect side.all_below(row => side.all_below(column => {
    treatment(painter, F64(column), F64(row)) == treatment(twin, F64(column), F64(row))
  }))
}

test "timed commands are those for a hole, if the zone is marked before it comes into view" {
  (timing, north, marked_at) =
    (each(slow_opening, slow_shutting), each(100.6, 102.0, 120.0), each(20, 150))
  var painter = on_from_tick_20(timing, [(80.0, 98.0)])
  var twin = on_from_tick_20(timing, [(80.0, 98.0)], [(100.0, north)])
  var answers = go_north(edit painter, 20, marked_at)
  painter.mark_zone(rectangle(20.0, 100.0, 80.0, north))
  answers += go_north(edit painter, marked_at + 1, 240)
  twin_answers = go_north(edit twin, 20, 240)
  expect answers == twin_answers and painter.totals() == twin.totals()
}

test "a zone that's marked too late to stop for has the sections off at the very next pose" {
  var painter = on_from_tick_20(each(slow_opening, slow_shutting))
  _ = go_north(edit painter, 20, 178)
  painter.mark_zone(rectangle(20.0, 100.0, 80.0, 120.0))
  answers = go_north(edit painter, 179, 240)
  expect answers[0] == all_off and answers.last() == all_on
  [before, after] = runs(painter, :once) else panic("the pass isn't in two parts")
  expect (before.1, after.0) == (1000, 1200)
}

test "a gate that's still opening is shut for a zone that it would open in" {
  var painter = on_from_tick_20(slow_opening)
  _ = go_north(edit painter, 20, 22)
  painter.mark_zone(rectangle(20.0, 25.0, 80.0, 40.0))
  answers = go_north(edit painter, 23, 23)
  expect answers[0] == all_off
}
