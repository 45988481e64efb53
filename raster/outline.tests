import ./plain { Spot, point_at, winding }

test "the cells filled are those inside the outline and outside every hole" (
  outline: [Spot; 7],
  holes: [[Spot; 4]; 2],
) {
  rings: List<List<GridPoint>> = [
    outline.map(spot => point_at(spot)),
    holes[0].map(spot => point_at(spot)),
    holes[1].map(spot => point_at(spot)),
  ]

  bitmap = fill(rings)
  var count = 0
  for row in 55..=73 {
    for column in 55..=73 {
      is_inside = winding(rings[0], column, row) != 0
        and rings[1..].all(hole => winding(hole, column, row) == 0)

      expect bitmap.has(column, row) == is_inside
      count += Int(is_inside)
    }
  }

  expect bitmap.count == count
}
