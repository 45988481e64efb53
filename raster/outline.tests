import random
import ./plain { Spot, point_at, winding }

fn check_fill(rings: [List<GridPoint>], low: Int, high: Int) {
  bitmap = fill(rings)
  var count = 0
  for row in low..=high {
    for column in low..=high {
      is_inside = winding(rings[0], column, row) != 0
        and rings[1..].all(hole => winding(hole, column, row) == 0)

      expect bitmap.has(column, row) == is_inside
      count += Int(is_inside)
    }
  }

  expect bitmap.count == count
}

test "the cells filled are those inside the outline and outside every hole" (
  outline: [Spot; 7],
  holes: [[Spot; 4]; 2],
) {
  rings: List<List<GridPoint>> = [
    outline.map(spot => point_at(spot)),
    holes[0].map(spot => point_at(spot)),
    holes[1].map(spot => point_at(spot)),
  ]

  check_fill(rings, 55, 73)
}

test "so they are across many tiles, with holes that stick out on every side" {
  var rng = random.new(each(0..6))
  rings = [
    random_ring(edit rng, 9, 0, 200),
    random_ring(edit rng, 3, -80, 280),
    random_ring(edit rng, 4, -80, 280),
  ]
  check_fill(rings, -1, 201)
}

fn random_ring(edit rng: random.Rng, corners: Int, low: Int, high: Int) -> List<GridPoint> {
  span = (high - low) * 1024
  List.filled_by(corners, _ => GridPoint {
    x: low * 1024 + rng.below(span),
    y: low * 1024 + rng.below(span),
  })
}
