import ./arc { arc_of }
import ./helpers { chained }
import ./phrases { panel_stretches }
import ./rink { Spot }
import ./samples
import ./tracing { Lobe }

const area = Frame { left: 100, top: 200, width: 300, height: 400 }

test "in every sample, each stretch is entered at the very bottom of its panel" {
  for sample in samples.all() {
    for stretch in panel_stretches(sample.tracing) {
      arcs =
        List.filled_by(stretch.end - stretch.first, i => arc_of(sample.tracing, stretch.first + i))
      expect Framing(arcs).camera_in(area).show(arcs[0].from).y.is_near(600.0, 1.0)
    }
  }
}

test "any stretch fits its area, and sets off upward" (start: Spot, lobes: [Lobe; 5], count: u8) {
  drawn = chained(start, lobes[..Int(count) % 5 + 1])
  if drawn.lobes.is_empty() { return }
  arcs = List.filled_by(drawn.lobes.size, i => arc_of(drawn, i))
  camera = Framing(arcs).camera_in(area)
  expect Point.toward(camera.show_arc(arcs[0]).heading(0.0)).y < 0.0
  for point in arcs.flat_map(arc => camera.show_arc(arc).points(16)) {
    expect 99.9 < point.x < 400.1 and 199.9 < point.y < 600.1
  }
}
