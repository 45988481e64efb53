// On this grid, a point's coordinates are its metres times 1024.
const metre_grid = Grid { origin: Point { x: -0.5, y: -0.5 }, cell_size: 1.0 }

fn at(x: Int, y: Int) -> GridPoint { GridPoint { x: x * 1024, y: y * 1024 } }

test "sections are numbered from the driver's left" {
  from = Pose { x: 0.0, y: 0.0, heading: 90.0 }
  sweep = Sweep.between(Boom.new([1.0, 3.0]), metre_grid, from, Pose { ..from, x: 5.0 })
  expect sweep.pieces == 1
  expect sweep.strip(0, 0)
    == Strip { old_left: at(0, 2), old_right: at(0, 1), left: at(5, 2), right: at(5, 1) }

  expect sweep.strip(0, 1).right == at(5, -2)
}

test "a turn is cut into pieces that stay within a sixteenth of a cell of the arc" {
  from = Pose { x: -100.0, y: 0.0, heading: 0.0 }
  sweep =
    Sweep.between(Boom.even(200.0, 1), metre_grid, from, Pose { x: 0.0, y: 100.0, heading: 90.0 })
  for piece in 0..sweep.pieces {
    strip = sweep.strip(piece, 0)
    middle = F64(strip.old_left.x + strip.left.x).hypot(F64(strip.old_left.y + strip.left.y))
    expect 200.0 - 1.0 / 16.0 <= middle / 2048.0 <= 200.0
  }
}

test "a turn that slides sideways is cut to within a sixteenth of a cell of the arc" {
  // The boom points along a circle of 100 m, as a tangent does.
  from = Pose { x: -100.0, y: 0.0, heading: 90.0 }
  sweep =
    Sweep.between(Boom.even(0.001, 1), metre_grid, from, Pose { x: 0.0, y: 100.0, heading: 180.0 })
  for piece in 0..sweep.pieces {
    strip = sweep.strip(piece, 0)
    middle = F64(strip.old_left.x + strip.left.x).hypot(F64(strip.old_left.y + strip.left.y))
    expect 100.0 - 1.0 / 16.0 <= middle / 2048.0 <= 100.0
  }
}

test "a boom that makes no sense is refused" {
  expect Boom.new([]) fails :bad_boom
  expect Boom.new([1.0, each(0.0, -0.5, F64.nan(), F64.infinity())]) fails :bad_boom
  expect Boom.even(24.0, each(0, -1, Int.max_value())) fails :bad_boom
}
