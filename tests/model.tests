// Compares the painter with a model that knows nothing of strips or tiles. It watches one point on
// the ground while the boom moves, and counts the times that a section which is on passes over it.
import coverage { Boom, Field, Painter, Point, Pose, Treatment }
import random
import ../ground/shapes { rectangle }
import ./driving { ahead_of, pose, treatment, turned }

const widths = [3.0, 7.0, 4.0, 6.0]
const side = 24

// `path` has the boom's true poses, close together.
type Move { path: List<Pose>, sections_on: List<Bool> }

fn between(edit rng: random.Rng, low: F64, high: F64) -> F64 { low + rng.float() * (high - low) }

// Goes straight, forward or back, or turns about a point that's on the boom or near it.
fn random_move(edit rng: random.Rng, from: Pose) -> Move {
  sections_on = List.filled_by(widths.size, _ => rng.below(4) > 0)
  if rng.below(3) == 0 {
    metres = between(edit rng, -3.0, 6.0)
    return Move { path: [from, ahead_of(from, metres)], sections_on }
  }

  on_boom = ahead_of(Pose { ..from, heading: from.heading + 90.0 }, between(edit rng, -14.0, 14.0))
  slip = if rng.below(2) == 0 { 0.0 } else { between(edit rng, -4.0, 4.0) }
  pivot = ahead_of(Pose { ..on_boom, heading: from.heading }, slip)
  degrees = between(edit rng, -100.0, 100.0)
  centre = Point { x: pivot.x, y: pivot.y }
  Move {
    path: List.filled_by(41, at => turned(from, centre, degrees * F64(at) / 40.0)),
    sections_on,
  }
}

// How far a point is ahead of the boom, and how far it is to the right of the boom's left end.
fn seen_from(boom: Pose, x: F64, y: F64) -> (F64, F64) {
  (sin, cos) = (boom.heading.to_radians().sin(), boom.heading.to_radians().cos())
  ((x - boom.x) * sin + (y - boom.y) * cos, (x - boom.x) * cos - (y - boom.y) * sin + 10.0)
}

fn is_spreading(sections_on: [Bool], along: F64) -> Bool {
  sections_on.size.any_below(at => {
    sections_on[at] and widths[..at].sum() <= along < widths[..at + 1].sum()
  })
}

fn expected_at(moves: [Move], x: F64, y: F64) -> Treatment {
  var passes = 0
  for move in moves {
    var before = seen_from(move.path[0], x, y)
    for boom in move.path[1..] {
      after = seen_from(boom, x, y)
      if (before.0 > 0.0) != (after.0 > 0.0) {
        along = before.1 + (after.1 - before.1) * before.0 / (before.0 - after.0)
        passes += Int(is_spreading(move.sections_on, along))
      }

      before = after
    }
  }

  if passes == 0 { :untreated } else if passes == 1 { :once } else { :repeated }
}

// An arc may be drawn a sixteenth of a cell out, so a cell may take after ground that near it.
fn is_expected_nearby(moves: [Move], x: F64, y: F64, found: Treatment) -> Bool {
  16.any_below(direction => {
    nearby = ahead_of(pose(x, y, 22.5 * F64(direction)), 0.07)
    expected_at(moves, nearby.x, nearby.y) == found
  })
}

test "a cell is treated as often as a section passes over it" {
  var rng = random.new(each(0..40))
  field = Field.new(rectangle(0.0, 0.0, F64(side), F64(side)), cell_size: 1.0)
  start = pose(12.0, 12.0, between(edit rng, 0.0, 360.0))
  var painter = Painter.new(field, Boom.new(widths), start), moves = List<Move>()
  for _ in 0..5 {
    move = random_move(edit rng, painter.pose)
    painter.move_to(move.path[move.path.size - 1], move.sections_on)
    moves.push(move)
  }

  var cells = List<Treatment>()
  for row in 0..side {
    for column in 0..side {
      (x, y) = (F64(column) + 0.5, F64(row) + 0.5)
      found = treatment(painter, x, y) else panic("the cell is in the field")
      expect found == expected_at(moves, x, y) or is_expected_nearby(moves, x, y, found)
      cells.push(found)
    }
  }

  totals = painter.totals()
  expect totals.field == cells.size
  expect totals.untreated == cells.count(cell => cell == :untreated)
  expect totals.once == cells.count(cell => cell == :once)
  expect totals.repeated == cells.count(cell => cell == :repeated)

  // The patches account for the same cells.
  (missed, doubled) = (painter.missed_patches(), painter.doubled_patches())
  expect missed.sum(patch => patch.cells) == totals.untreated
  expect doubled.sum(patch => patch.cells) == totals.repeated
  expect missed.all(patch => painter.treatment_at(patch.inside) == :untreated)
  expect doubled.all(patch => painter.treatment_at(patch.inside) == :repeated)
}
