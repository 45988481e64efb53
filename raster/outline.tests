import random
import ./plain { Spot, point_at, winding }

fn check_fill(rings: [List<GridPoint>], low: Int, high: Int) {
  bitmap = fill(rings)
  var count = 0
  for row in low..=high {
    for column in low..=high {
      is_inside = winding(rings[0], column, row) != 0
        and rings[1..].all(hole => winding(hole, column, row) == 0)

      expect bitmap.has(column, row) == is_inside
      count += Int(is_inside)
    }
  }

  expect bitmap.count == count
}

test "the cells filled are those inside the outline and outside every hole" (
  outline: [Spot; 7],
  holes: [[Spot; 4]; 2],
) {
  rings: List<List<GridPoint>> = [
    outline.map(spot => point_at(spot)),
    holes[0].map(spot => point_at(spot)),
    holes[1].map(spot => point_at(spot)),
  ]

  check_fill(rings, 55, 73)
}

test "an outline is filled across many tiles, with holes that stick out on every side" {
  var rng = random.new(each(0..6))
  rings = [
    random_ring(edit rng, 9, 0, 200),
    random_ring(edit rng, 3, -80, 280),
    random_ring(edit rng, 4, -80, 280),
  ]
  check_fill(rings, -1, 201)
}

// A ring takes from a field just the cells that it would as a hole.
fn check_fill_within(outline: List<GridPoint>, ring: List<GridPoint>, low: Int, high: Int) {
  var field = fill([outline]), count = 0
  bitmap = fill_within(ring, field)
  for row in low..=high {
    for column in low..=high {
      is_inside = winding(outline, column, row) != 0 and winding(ring, column, row) != 0
      expect bitmap.has(column, row) == is_inside
      count += Int(is_inside)
    }
  }

  expect bitmap.count == count
  field.remove(bitmap)
  expect field.count == fill([outline, ring]).count
}

test "the cells filled within a bitmap are those of its own that the ring winds around" (
  outline: [Spot; 7],
  ring: [Spot; 6],
) {
  check_fill_within(outline.map(spot => point_at(spot)), ring.map(spot => point_at(spot)), 55, 73)
}

test "a ring is filled within a bitmap when it's far off, sticks out or spans the whole grid" {
  var rng = random.new(each(0..4))
  (low, high) = each((130, 200), (-80, 280), (-1 << 20, 1 << 20))
  check_fill_within(random_ring(edit rng, 9, 0, 200), random_ring(edit rng, 5, low, high), -1, 201)
}

fn random_ring(edit rng: random.Rng, corners: Int, low: Int, high: Int) -> List<GridPoint> {
  span = (high - low) * 1024
  List.filled_by(corners, _ => GridPoint {
    x: low * 1024 + rng.below(span),
    y: low * 1024 + rng.below(span),
  })
}
