test "exactly a limit is within it, however the times and positions round" {
  (epoch, northing, speed) = (each(0.0, -5.0, 1.8e9), each(0.0, -7.0, 5.4e6), each(0.25, 15.0))
  fixes = List.filled_by(100, step => {
    seconds = F64(step) * 0.1
    pose = Pose { x: 0.6 * speed * seconds, y: northing + 0.8 * speed * seconds, heading: 0.0 }
    Fix { pose, time: epoch + seconds }
  })

  for at in 1..fixes.size {
    gap = Measure.seconds(fixes[at - 1], fixes[at])
    measured = Measure.speed(fixes[at - 1], fixes[at])
    expect not gap.exceeds(0.1) and gap.exceeds(0.099_99)
    expect not measured.exceeds(speed) and measured.exceeds(speed * 0.9999)
    expect measured.reaches(speed) and not measured.reaches(speed * 1.0001)
  }
}

test "rounding excuses nothing when two times are as close as they can be" {
  earlier = Fix { pose: Pose { x: 0.0, y: 0.0, heading: 0.0 }, time: 1.0 }
  time = 1.0 + F64.epsilon()
  expect not Measure.speed(earlier, Fix { ..earlier, time }).reaches(0.25)
  expect Measure.speed(earlier, Fix { pose: Pose { ..earlier.pose, x: 0.001 }, time }).exceeds(15.0)
}
