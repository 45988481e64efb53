// Compares the painter with a model that knows nothing of strips or tiles. It watches one point on
// the ground while the boom moves, and counts the times that a section which is on passes over it.
import coverage { Boom, Field, Painter, Point, Pose, Timing, Treatment }
import random
import ../ground/shapes { rectangle }
import ./driving { ahead_of, aside, between, pose, treatment, turned }

const widths = [3.0, 7.0, 4.0, 6.0]
const side = 24

// `path` has the boom's true poses, close together.
type Move { path: List<Pose>, sections_on: List<Bool> }

// Goes straight, forward or back, or turns about a point that's on the boom or near it.
fn random_move(edit rng: random.Rng, from: Pose) -> Move {
  sections_on = List.filled_by(widths.size, _ => rng.below(4) > 0)
  if rng.below(3) == 0 {
    metres = between(edit rng, -3.0, 6.0)
    return Move { path: [from, ahead_of(from, metres)], sections_on }
  }

  on_boom = aside(from, 90.0, between(edit rng, -14.0, 14.0))
  slip = if rng.below(2) == 0 { 0.0 } else { between(edit rng, -4.0, 4.0) }
  pivot = ahead_of(on_boom, slip)
  degrees = between(edit rng, -100.0, 100.0)
  centre = Point { x: pivot.x, y: pivot.y }
  Move {
    path: List.filled_by(41, at => turned(from, centre, degrees * F64(at) / 40.0)),
    sections_on,
  }
}

// How far a point is ahead of the boom, and how far it is to the right of the boom's left end.
fn seen_from(boom: Pose, x: F64, y: F64) -> (F64, F64) {
  (sin, cos) = (boom.heading.to_radians().sin(), boom.heading.to_radians().cos())
  ((x - boom.x) * sin + (y - boom.y) * cos, (x - boom.x) * cos - (y - boom.y) * sin + 10.0)
}

fn is_spreading(sections_on: [Bool], along: F64) -> Bool {
  sections_on.size.any_below(at => {
    sections_on[at] and widths[..at].sum() <= along < widths[..at + 1].sum()
  })
}

fn expected_at(moves: [Move], x: F64, y: F64) -> Treatment { treated_by(moves, x, y, is_spreading) }

fn treated_by(moves: [Move], x: F64, y: F64, counts: fn([Bool], F64) -> Bool) -> Treatment {
  var passes = 0
  for move in moves {
    var before = seen_from(move.path[0], x, y)
    for boom in move.path[1..] {
      after = seen_from(boom, x, y)
      if (before.0 > 0.0) != (after.0 > 0.0) {
        along = before.1 + (after.1 - before.1) * before.0 / (before.0 - after.0)
        passes += Int(counts(move.sections_on, along))
      }

      before = after
    }
  }

  if passes == 0 { :untreated } else if passes == 1 { :once } else { :repeated }
}

// An arc may be drawn a sixteenth of a cell out, so a cell may take after ground that near it. That
// ground is searched on some evenly spaced rings, each turned a little from the last.
fn is_expected_nearby(moves: [Move], x: F64, y: F64, found: Treatment, rings: Int) -> Bool {
  (16 * rings).any_below(at => {
    ring = F64(at / 16)
    nearby = ahead_of(pose(x, y, 22.5 * F64(at) + 13.9 * ring), 0.07 * (1.0 - ring / F64(rings)))
    expected_at(moves, nearby.x, nearby.y) == found
  })
}

// The arcs of two passes that are both that near a cell may each be out their own way.
fn is_between_arcs(moves: [Move], x: F64, y: F64, found: Treatment) -> Bool {
  shifts = [-0.07, 0.07]
  least =
    treated_by(moves, x, y, (on, along) => shifts.all(shift => is_spreading(on, along + shift)))
  most =
    treated_by(moves, x, y, (on, along) => shifts.any(shift => is_spreading(on, along + shift)))
  Int(least) <= Int(found) <= Int(most)
}

test "a cell is treated as often as a section passes over it" {
  var rng = random.new(each(0..40))
  field = Field.new(rectangle(0.0, 0.0, F64(side), F64(side)), cell_size: 1.0)
  start = pose(12.0, 12.0, between(edit rng, 0.0, 360.0))
  var painter = Painter.new(field, Boom.new(widths), start), moves = List<Move>()
  for _ in 0..5 {
    move = random_move(edit rng, painter.pose)
    painter.move_to(move.path[move.path.size - 1], move.sections_on)
    moves.push(move)
  }

  check_map(painter, moves, (x, y, found) => is_expected_nearby(moves, x, y, found, rings: 1))
}

fn check_map(painter: Painter, moves: [Move], is_near_enough: fn(F64, F64, Treatment) -> Bool) {
  var cells = List<Treatment>()
  for row in 0..side {
    for column in 0..side {
      (x, y) = (F64(column) + 0.5, F64(row) + 0.5)
      found = treatment(painter, x, y) else panic("the cell is in the field")
      expect found == expected_at(moves, x, y) or is_near_enough(x, y, found)
      cells.push(found)
    }
  }

  totals = painter.totals()
  expect totals.field == cells.size
  expect totals.untreated == cells.count(cell => cell == :untreated)
  expect totals.once == cells.count(cell => cell == :once)
  expect totals.repeated == cells.count(cell => cell == :repeated)

  // The patches account for the same cells.
  (missed, doubled) = (painter.missed_patches(), painter.doubled_patches())
  expect missed.sum(patch => patch.cells) == totals.untreated
  expect doubled.sum(patch => patch.cells) == totals.repeated
  expect missed.all(patch => painter.treatment_at(patch.inside) == :untreated)
  expect doubled.all(patch => painter.treatment_at(patch.inside) == :repeated)
}

// In the timed test, all times are whole ticks, and the boom takes one for each step of its path.
const tick = 0.03

type Command { at: Int, sections_on: List<Bool> }

// Whether a command to open has acted by `now`, and the next one to shut hasn't.
fn is_open(commands: [Command], section: Int, opening: Int, shutting: Int, now: Int) -> Bool {
  commands.size.any_below(index => {
    on = commands[index]
    off = commands[index..].first_where(later => not later.sections_on[section])
    on.sections_on[section] and on.at + opening <= now and now < (off?.at else now + 1) + shutting
  })
}

// A straight move's path has only its two ends, and this gives it as many steps as a turn's.
fn in_40_steps(path: [Pose]) -> List<Pose> {
  [from, to] = path else return path
  List.filled_by(41, at => {
    share = F64(at) / 40.0
    pose(from.x + share * (to.x - from.x), from.y + share * (to.y - from.y), from.heading)
  })
}

fn check_timed_drive(seed: Int) {
  var rng = random.new(seed)
  (opening, shutting) = (rng.below(9).pow(2), rng.below(9).pow(2))
  timing = Timing {
    opening_delay: F64(opening) * tick,
    shutting_delay: F64(shutting) * tick,
    length: 2.0,
    treated_limit: 80,
    outside_limit: 100,
    top_speed: 100.0,
    longest_gap: 40.0 * tick,
  }

  field = Field.new(rectangle(0.0, 0.0, F64(side), F64(side)), cell_size: 1.0)
  start = pose(12.0, 12.0, between(edit rng, 0.0, 360.0))
  var painter = Painter.new(field, Boom.new(widths), start)
  painter.begin_timed(start, 0.0, timing)
  painter.set_master(true, 0.0)

  var moves = List<Move>(), commands = List<Command>(), now = 0
  for _ in 0..8 {
    path = in_40_steps(random_move(edit rng, painter.pose).path)
    is_jump = rng.below(8) == 0
    for step in 0..40 {
      if rng.below(100) == 0 {
        painter.set_master(false, F64(now) * tick)
        commands.push(Command { at: now, sections_on: List.filled(widths.size, false) })
      }

      if rng.below(10) == 0 { painter.set_master(true, F64(now) * tick) }
      sections_on =
        List.filled_by(widths.size, section => is_open(commands, section, opening, shutting, now))
      if not is_jump and sections_on.has(true) {
        moves.push(Move { path: path[step..step + 2], sections_on })
      }

      now += 1
    }

    now += Int(is_jump)
    commands.push(Command { at: now, sections_on: painter.drive_to(path[40], F64(now) * tick) })
  }

  check_map(painter, moves, (x, y, found) => {
    is_expected_nearby(moves, x, y, found, rings: 70) or is_between_arcs(moves, x, y, found)
  })
}

test "in timed driving, a cell is treated as often as an open section passes over it" (seed: u32) {
  check_timed_drive(Int(seed))
}

test "timed painting matches the model beside a sliver, beside a wedge and between two arcs" {
  check_timed_drive(each(748_444, 4_037_886_511, 291_080_472))
}
