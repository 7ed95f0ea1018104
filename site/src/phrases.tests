import ./helpers { straight }
import ./samples
import ./turns { Turn }

test "the sample divides where it's marked, and is counted from one in each phrase" {
  drawn = samples.serpentine().tracing
  found = panel_stretches(drawn)
  expect found.map(stretch => stretch.phrase_name(drawn))
    == ["Opening", "Center ice", "To the judges", "Finish"]
  expect found[1] == Stretch { first: 3, end: 6 }
  expect found[1].counts(drawn) == ["1–3", "4–7", "8"]
}

test "a long phrase runs on to another panel, and an empty tracing has none" {
  drawn = straight(List.filled(7, (Turn.loop_turn, "LFO")))
  expect panel_stretches(drawn) == [Stretch { first: 0, end: 5 }, Stretch { first: 5, end: 7 }]
  expect panel_stretches(drawn).map(stretch => stretch.panels_before(drawn)) == [0, 1]
  expect panel_stretches(straight([])).is_empty()
}
