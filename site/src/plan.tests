import test_tabs { css }
import ./helpers { chained, flowing, straight }
import ./reading { open_with }
import ./rink { Spot }
import ./tracing { Lobe }

test "turns that are skated just in front of the judges are named off their table" with test_tabs {
  steps = straight([(:step, "LFO"), (:three, "LBI"), (:rocker, "LFO"), (:mohawk, "RBO")])
  lobes =
    steps.lobes.map(lobe => Lobe { ..lobe, end: Spot { x: lobe.end.x + 150, y: 144 }, sweep: 30 })
  tab = open_with(chained(Spot { x: -100, y: 144 }, lobes))
  tab.resize(each(1300, 390), 800)
  bench = tab.bounding_box(css(".plan .judges"))
  names = tab.bounding_boxes(css(".plan > :is(.turn, .broken_turn)"))
  expect names.size == 3 and names.count(name => name.overlaps(bench)) == 0
}

// Points every two units across a rectangle.
fn patch(middle: Point, width: Int, height: Int) -> List<Point> {
  var points = List<Point>()
  for x in -width / 2..=width / 2 by 2 {
    for y in -height / 2..=height / 2 by 2 { points.push(middle.plus(Point(F64(x), F64(y)))) }
  }

  points
}

test "on any plan, every label is clear of the black table, flags and starting dot" (
  seed: u32,
  judges: rink.Judges,
  is_on_phone: Bool,
) {
  (drawn, bare) = (flowing(seed, 24), if is_on_phone { upright } else { lengthwise })
  bench = patch(Point(0.0, if judges == :top { -160.0 } else { 160.0 }), 220, 12)
  black = bench.map(spot => bare.camera.show(spot))
    + flags_of(drawn, bare.camera).flat_map(flag => patch(flag, 24, 24))
    + patch(bare.camera.show(Point.at(drawn.start)), 16, 16)
  notes: List<Text> = List.filled(drawn.lobes.size, "step 10")
  for label in figure.draw(drawn, 0, notes, furnished(bare, drawn, judges)).labels {
    expect not black.any(spot => label.frame.covers(spot))
  }
}
