import ./helpers { straight }

// The entry is counterclockwise along y = 0, so the center of its circle is above, where y < 0.
fn tip_y(turn: Turn, exit: Str) -> F64 {
  camera = Camera { scale: 1.0, center: Point(0.0, 0.0) }
  stroke = stroke_of(straight([(:step, "LFO"), (turn, exit)]), 1, camera, 5.0)
  stroke.mark.words().list()[7].to_float() else panic("a cusp's path has its tip there")
}

test "a three and a rocker point into the entry circle, and a bracket and a counter out of it" {
  expect tip_y(:three, "LBI") < 0.0 and tip_y(:rocker, "LBO") < 0.0
  expect tip_y(:bracket, "LBI") > 0.0 and tip_y(:counter, "LBO") > 0.0
}
