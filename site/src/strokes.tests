import ./helpers { chained, numbers_in, straight }
import ./point { normal_angle }
import ./pupil { gap_between, ink_of }
import ./rink { Spot }
import ./tracing { Lobe }

// The entry is counterclockwise along y = 0, so the center of its circle is above, where y < 0.
fn tip_y(turn: Turn, exit: Str) -> F64 {
  camera = Camera { scale: 1.0, center: Point(0.0, 0.0) }
  stroke = stroke_of(straight([(:step, "LFO"), (turn, exit)]), 1, camera, 5.0)

  // A cusp's path goes from the entry, by way of the joint, to its tip.
  numbers_in(stroke.mark)[5]
}

test "a three and a rocker point into the entry circle, and a bracket and a counter out of it" {
  expect tip_y(:three, "LBI") < 0.0 and tip_y(:rocker, "LBO") < 0.0
  expect tip_y(:bracket, "LBI") > 0.0 and tip_y(:counter, "LBO") > 0.0
}

// The ends and the middle of an arc's path, worked out as SVG defines it.
fn points_of(path: Str) -> List<Point> {
  [x1, y1, radius, _, _, is_large, is_clockwise, x2, y2] = numbers_in(path) else panic("not an arc")
  (from, to) = (Point(x1, y1), Point(x2, y2))
  half = from.distance_to(to) / 2.0
  to_center = max(radius * radius - half * half, 0.0).sqrt()
  bulge = if is_large == 1.0 { radius + to_center } else { radius - to_center }
  side = from.angle_to(to) + if is_clockwise == 1.0 { -90.0 } else { 90.0 }
  [from, from.plus(to).times(0.5).moved(side, bulge), to]
}

// A lobe that's read from the wrong end curves the other way, so its arrow is part of its curve.
test "any lobe's path follows its arc, and its arrow points the way that it's skated" (
  start: Spot,
  lobes: [Lobe; 3],
  angle: u8,
) {
  drawn = chained(start, lobes)
  camera = Camera { angle: 1.5 * F64(angle), scale: 2.0, center: Point(30.0, 40.0) }
  for index in 0..drawn.lobes.size {
    stroke = stroke_of(drawn, index, camera, 15.0)
    [from, middle, to] = points_of(stroke.line.svg()) else panic("an arc has three points")
    expect gap_between(from, stroke.arc) < 0.1 and gap_between(to, stroke.arc) < 0.1
    expect from.distance_to(stroke.arc.from) < 15.1 and to.distance_to(stroke.arc.to) < 15.1

    // Near a half circle, rounding a path's ends moves its middle much further.
    expect gap_between(middle, stroke.arc) < stroke.arc.length() / 50.0

    [x1, y1, x2, y2, x3, y3] = numbers_in(stroke.arrow) else panic("not a triangle")
    pointing = Point(x2 + x3, y2 + y3).times(0.5).angle_to(Point(x1, y1))
    expect normal_angle(pointing - stroke.arc.from.angle_to(stroke.arc.to)).abs() < 1.0
  }
}

test "the frames round any stroke hold all of its ink" (start: Spot, lobes: [Lobe; 3], angle: u8) {
  drawn = chained(start, lobes)
  camera = Camera { angle: 1.5 * F64(angle), scale: 0.5, center: Point(30.0, 40.0) }
  for index in 0..drawn.lobes.size {
    frames = frames_round_stroke(drawn, index, camera, 25.0, 0.5)
    for point in ink_of(stroke_of(drawn, index, camera, 25.0)) {
      expect frames.any(frame => frame.covers(point))
    }
  }
}
