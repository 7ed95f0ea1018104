test "a point beyond the boards is brought back to the ice" {
  expect spot_near(Point(0.0, 900.0)) == Spot { x: 0, y: 147 }
  expect spot_near(Point(300.0, 150.0)) == Spot { x: 273, y: 123 }
}
