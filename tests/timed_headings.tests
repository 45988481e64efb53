// A heading that no machine could have turned to is a false fix.
import ./driving { pose }
import ./timed { all_on, go_north, once_and_repeated, spreading_until }

test "one false heading is refused, and the pass goes on as if it hadn't come" {
  var painter = spreading_until(99)
  expect painter.drive_to(pose(50.0, 60.0, 170.0), 10.0) fails :false_fix
  answers = go_north(edit painter, 101, 300)
  expect answers.all(answer => answer == all_on)
  expect once_and_repeated(painter) == (515_880, 0)
}

fn is_accepted_after_10_s(y: F64, time: F64, heading: F64) -> Bool {
  var painter = spreading_until(100)
  _ = painter.drive_to(pose(50.0, y, heading), time) catch :false_fix { return false }
  true
}

test is_accepted_after_10_s {
  60.5, 10.1, 20.0          => true
  60.5, 10.1, 345.0         => true
  60.5, 10.1, 21.0          => false
  60.5, 10.1, 339.0         => false
  65.0, 11.0, 90.0          => true
  65.0, 11.0, 91.0          => false
  70.0, 12.0, 180.000_000_9 => true
  75.0, 13.0, 180.0         => true
}

test "an untimed move may turn as it likes" {
  var painter = spreading_until(99)
  expect painter.move_to(pose(50.0, 60.0, 170.0), all_on) succeeds
}
