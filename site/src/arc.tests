fn half_circle(curve: Curve) -> Arc {
  Arc { from: Point(0.0, 0.0), to: Point(100.0, 0.0), curve, sweep: 180.0 }
}

fn is_at(point: Point, x: F64, y: F64) -> Bool { point.distance_to(Point(x, y)) < 0.001 }

test "from left to right, a clockwise arc goes over the top, as a clock's hand does" {
  expect is_at(half_circle(:clockwise).point(0.5), 50.0, -50.0)
  expect is_at(half_circle(:counterclockwise).point(0.5), 50.0, 50.0)
  expect half_circle(:clockwise).heading(0.0) == -90.0
  expect half_circle(:clockwise).inward(0.5) == 90.0
  expect half_circle(:clockwise).svg() == "M 0.00 0.00 A 50.000 50.000 0 0 1 100.00 0.00"
}

test "an arc of any sweep reaches its end" (curve: Curve, sweep: tracing.Sweep) {
  expect is_at(Arc { ..half_circle(curve), sweep: F64(sweep) }.point(1.0), 100.0, 0.0)
}
