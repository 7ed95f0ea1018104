test "an edge is named by its foot, its direction and the side that its curve puts it on" {
  edge = Edge { foot: :left, direction: :forward, curve: :counterclockwise }
  expect edge.code() == "LFO"
  expect edge.in_words() == "Left forward outside"
  expect Edge { ..edge, curve: :clockwise }.code() == "LFI"
  expect Edge { ..edge, direction: :backward }.code() == "LBI"
  expect Edge { ..edge, foot: :right }.code() == "RFI"
  expect edge.mirrored().code() == "RFO"
}
