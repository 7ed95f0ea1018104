import ./boards { is_on_ice }
import ./helpers { straight }

// This runs from (-250, 0) to (-200, 0), sags to y = 10, and ends heading up and right at 45°.
fn one_lobe() -> Tracing { straight([(:step, "LFO")]) }

test "a joint, a lobe or nothing is under the pointer" {
  expect grips_at(one_lobe(), Point(-203.0, 2.0), 6.0) == [:joint(1), :lobe(0)]
  expect grips_at(one_lobe(), Point(-225.0, 14.0), 6.0) == [:lobe(0)]
  expect grips_at(one_lobe(), Point(-225.0, 0.0), 6.0) == []

  // This is on the lobe's circle, but not on the part of it that's skated.
  expect grips_at(one_lobe(), Point(-225.0, -60.0), 6.0) == []
}

test "all that look nearest are found, from the very nearest on, and the later wins a tie" {
  expect nearest([3.0, 1.0, 2.5, 1.0, 1.5], 6.0) == [3, 1, 4, 2]
  expect nearest([6.5, 6.0], 6.0) == [1]
}

test "a step curves toward the side that it ends on" {
  to_the_right = next_lobe(one_lobe(), :step, Spot { x: -150, y: 0 })
  expect (to_the_right.edge.code(), to_the_right.sweep) == ("RFO", 90)
  to_the_left = next_lobe(one_lobe(), :step, Spot { x: -250, y: -50 })
  expect (to_the_left.edge.code(), to_the_left.sweep) == ("RFI", 180)
}

test "a lobe that's drawn after an outside edge always joins it" (turn: Turn, end: Spot) {
  drawn = pulled(one_lobe(), :open_ice, Point.at(end), turn) else return
  expect drawn.broken_turns().is_empty() and is_on_ice(Point.at(drawn.joint(2)))
}

test "pulling a lobe across its chord changes its edge" {
  bent = bent_through(one_lobe(), 0, Point(-225.0, -25.0))
  expect (bent.edge.code(), bent.sweep) == ("LFI", 180)
}
