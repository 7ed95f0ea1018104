import ./helpers { bare_rink, straight }
import ./labels { any_overlap }

test "each lobe gets its edge and its note, and each turn but a sound step gets its name" {
  drawn = straight([(:step, "LFO"), (:three, "LBI"), (:step, "RBO"), (:step, "RBO")])
  figure = draw(drawn, 0, ["a", "b", "c", "d"], bare_rink)
  expect figure.labels.map(label => label.text)
    == ["three", "✗ step", "LFO", "a", "LBI", "b", "RBO", "c", "RBO", "d"]
  expect not any_overlap(figure.labels)
}

test "an edge's label sits outside the middle of its lobe" {
  // The lobe runs from (100, 300) to (200, 300), and sags to y = 321.
  frame = draw(straight([(:step, "LFO")]), 0, ["a"], bare_rink).labels[0].frame
  expect frame.left < 150 < frame.right() and 321 < frame.top < 340
}
