// Cuts a timed move wherever a gate changes, and paints the parts.
import ../ground/grid { Grid }
import ../raster/cells { Cell }
import ../raster/tiles { Bitmap }
import ./boom { Boom, Sweep }
import ./fix { Fix }
import ./gate { Gate }
import ./painting { are_nested, paint, passes_over, times, times_after }

// A part of a move during which no gate starts or stops spreading.
pub data Leg { from: Fix, to: Fix, spreading: List<Bool> }

// The whole boom is cut where any gate changes, so that neighbouring sections still share their
// corners.
pub fn legs_between(start: Fix, end: Fix, gates: [Gate]) -> List<Leg> {
  claim every leg in result {
    leg.spreading.size == gates.size and every section, gate in gates {
      every moment: F64 {
        if leg.from.time <= moment < leg.to.time {
          leg.spreading[section] == gate.is_spreading(moment)
        }
      }
    }
  }

  // The legs lead from one fix to the other, each from the very pose where the one before ended.
  claim every at in 1..result.size { identical(result[at].from, result[at - 1].to) }
  claim if start.time < end.time {
    result.size > 0
      and identical(result[0].from, start)
      and identical(result[result.size - 1].to, end)
  }

  var legs = List<Leg>(), from = start
  while from.time < end.time {
    invariant if legs.is_empty() {
      identical(from, start)
    } else {
      identical(legs[0].from, start)
        and identical(legs[legs.size - 1].to, from)
        and (from.time < end.time or identical(from, end))
    }

    to = start.towards(end, first_change(gates, from.time, end.time))
    legs.push(Leg { from, to, spreading: gates.map(gate => gate.is_spreading(from.time)) })
    from = to
  }

  legs
}

fn first_change(gates: [Gate], from: F64, until: F64) -> F64 {
  claim if from < until { from < result <= until }
  claim every gate in gates { gate.is_steady(from, result) }

  var next = until
  for gate in gates { next = gate.next_change(from, next) }

  next
}

// Returns none if there's nothing to paint.
fn Leg.sweep(self, boom: Boom, grid: Grid) -> Sweep? {
  if not @spreading.has(true) { return none }
  Sweep.between(boom, grid, @from.pose, @to.pose)
}

// How many strips cover a cell in the first `count` legs, of the sections that were spreading.
pub spec fn passes_in_legs(cell: Cell, legs: [Leg], count: Int, boom: Boom, grid: Grid) -> Int {
  claim result >= 0

  if not (0 < count <= legs.size) { return 0 }
  leg = legs[count - 1]
  earlier = passes_in_legs(cell, legs, count - 1, boom, grid)
  if leg.sweep(boom, grid) returns some(sweep) {
    earlier + passes_over(cell, sweep, sweep.pieces, leg.spreading)
  } else {
    earlier
  }
}

pub fn paint_legs(
  legs: [Leg],
  boom: Boom,
  grid: Grid,
  field: Bitmap,
  edit treated: Bitmap,
  edit doubled: Bitmap,
) {
  proved require are_nested(field, treated, doubled)
  claim are_nested(field, treated, doubled)
  claim if fails {
    identical(treated, old treated) and identical(doubled, old doubled)
  }

  claim if succeeds {
    every cell: Cell {
      passes = passes_in_legs(cell, legs, legs.size, boom, grid)
      times(treated, doubled, cell) == times_after(passes, field, old treated, old doubled, cell)
    }
  }

  // Any leg's arc may leave the grid, so they're all laid out before one is painted.
  sweeps = legs.map(leg => leg.sweep(boom, grid))
  for at, leg in legs {
    invariant every cell: Cell {
      passes = passes_in_legs(cell, legs, at, boom, grid)
      times(treated, doubled, cell) == times_after(passes, field, old treated, old doubled, cell)
    }

    if sweeps[at] is some(sweep) {
      paint(sweep, leg.spreading, field, edit treated, edit doubled)
    }
  }
}
