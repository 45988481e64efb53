// The whole seconds at which a gate is spreading, if it's commanded on and off by turns.
fn seconds_spreading(opening: F64, shutting: F64, times: [F64]) -> List<Int> {
  var gate = Gate.shut(Delays { opening, shutting })
  for at, time in times { gate.command(at % 2 == 0, time) }
  List.filled_by(10, second => second).filter(second => gate.is_spreading(F64(second)))
}

test seconds_spreading {
  3.0, 1.0, []                   => []
  3.0, 1.0, [4.0]                => [7, 8, 9]
  3.0, 1.0, [1.0, 5.0]           => [4, 5]
  3.0, 1.0, [1.0, 3.0]           => []
  3.0, 1.0, [0.0, 4.0, 4.0]      => [3, 4, 7, 8, 9]
  1.0, 3.0, [1.0, 1.0]           => [2, 3]
  1.0, 3.0, [0.0, 1.0, 2.0, 3.0] => [1, 2, 3, 4, 5]
  0.0, 0.0, [1.0, 2.0, 3.0, 4.0] => [1, 3]
}

test "repeating a command doesn't put off its effect" {
  var gate = Gate.shut(Delays { opening: 3.0, shutting: 2.0 })
  for time in [0.0, 1.0] { gate.command(true, time) }
  expect gate.next_change(1.0, 9.0) == 3.0
  for time in [4.0, 5.0] { gate.command(false, time) }
  expect gate.next_change(3.0, 9.0) == 6.0
  expect gate.next_change(6.0, 9.0) == 9.0
}

test "after an hour of commands a gate holds only the spells that aren't over" {
  var gate = Gate.shut(Delays { opening: each(0.0, 10.0), shutting: 10.0 })
  for second in 0..3600 {
    gate.forget_before(F64(second))
    gate.command(second % 2 == 0, F64(second))
  }

  expect gate.spells.size == 5
}
