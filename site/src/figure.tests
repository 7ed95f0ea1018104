import ./helpers { chained, flowing, straight }
import ./labels { any_overlap }
import ./pupil { misread_edges, misread_turns }
import ./rink { Spot }
import ./samples

const stage = Stage {
  camera: Camera { scale: 2.0, center: Point(600.0, 300.0) },
  area: Frame { left: 0, top: 0, width: 1200, height: 600 },
  size: 24,
}

test "each lobe gets its edge and its note, and each turn but a sound step gets its name" {
  drawn = straight([(:step, "LFO"), (:three, "LBI"), (:step, "RBO"), (:step, "RBO")])
  figure = draw(drawn, 0, ["a", "b", "c", "d"], stage)
  expect figure.labels.map(label => label.text)
    == ["three", "✗ step", "LFO", "a", "LBI", "b", "RBO", "c", "RBO", "d"]
  expect not any_overlap(figure.labels)
}

test "an edge's label sits outside the middle of its lobe" {
  // The lobe runs from (100, 300) to (200, 300), and sags to y = 321.
  frame = draw(straight([(:step, "LFO")]), 0, ["a"], stage).labels[0].frame
  expect frame.left < 150 < frame.right() and 321 < frame.top < 340
}

test "on every sample, an edge's label is nearer to its own lobe than to any other" {
  for sample in samples.all() {
    figure = draw(sample.tracing, 0, List.filled(sample.tracing.lobes.size, "step 1"), stage)
    for i, tag in figure.tags {
      middle = Point(F64(tag.left + tag.width / 2), F64(tag.top + tag.height / 2))
      own = figure.strokes[i].arc.distance_to(middle)
      expect figure.strokes.all(stroke => stroke.arc.distance_to(middle) >= own)
    }
  }
}

test "on the rink, each label is nearest what it names, or has a line to it" (
  seed: u32,
  start: Spot,
  lobes: [tracing.Lobe; 7],
) {
  for drawn in [flowing(seed, 16), chained(start, lobes)] {
    Figure { strokes: lines, labels: all, leaders, .. } =
      draw(drawn, 0, List.filled(drawn.lobes.size, "step 1"), stage)
    expect misread_edges(lines, all, leaders: leaders) == []
    expect misread_turns(drawn, lines, all, leaders) == []
  }
}
