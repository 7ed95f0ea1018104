fn lobe_toward(angle: Int, length: F64) -> List<Point> {
  [Point(0.0, 0.0), Point.toward(F64(angle)).times(length)]
}

test "each joint goes to its nearest spot" {
  expect fitted([Point(-0.4, 0.6), Point(51.75, -89.9)])
    == [Spot { x: 0, y: 1 }, Spot { x: 52, y: -90 }]
}

test "a lobe of just 2 m fits at any angle, and a shorter one isn't stretched to fit" {
  angle = each(0..360)
  [from, to] = fitted(lobe_toward(angle, 20.0)) else panic("a lobe has two ends")
  expect from == Spot { x: 0, y: 0 } and are_apart(from, to)
  expect Point.at(to).distance_to(lobe_toward(angle, 20.0)[1]) < 1.0
  expect fitted(lobe_toward(angle, 19.99)) fails Misfit { index: 0, fault: :too_short }
}

test "a joint may touch the boards, but isn't pulled back from beyond them" {
  (middle, corner, angle) = (Point(0.0, 0.0), Point(215.0, 65.0), F64(each(0..=90)))
  for touching in [Point(300.0, 0.0), Point(0.0, -150.0), Point(266.0, 133.0)] {
    expect Point.at(fitted([middle, touching.rotated(angle).rotated(-angle)])[1]) == touching
  }

  // In a corner's last 2 cm, there may be no spot that's both on the ice and near enough.
  expect is_on_ice(Point.at(fitted([middle, corner.moved(angle, 84.8)])[1]))
  beyond = corner.moved(angle, 85.01)
  expect fitted([beyond, middle]) fails Misfit { index: 0, fault: :off_ice }
  expect fitted([middle, corner, beyond]) fails Misfit { index: 1, fault: :off_ice }
}

test "the first lobe at fault is named, whichever fault it has" {
  (middle, near, far) = (Point(0.0, 0.0), Point(10.0, 0.0), Point(1e30, 0.0))
  expect fitted([middle, near, far]) fails Misfit { index: 0, fault: :too_short }
  expect fitted([middle, far, far]) fails Misfit { index: 0, fault: :off_ice }
}

fn row_of(lobes: Int, length: F64, angle: Int) -> List<Point> {
  List.filled_by(lobes + 1, i => Point.toward(F64(angle)).times(length * F64(i - lobes / 2)))
}

test "a row of 2.1 m lobes fits at any angle" {
  expect fitted(row_of(14, 21.0, each(0..360))).size == 15
}

test "a slanting row of 2 m lobes is refused, where no spots near enough would keep them apart" {
  expect fitted(row_of(14, 20.0, 45)) fails Misfit { fault: :too_short, .. }
}
