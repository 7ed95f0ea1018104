import ./helpers { straight }
import ./words { Words }

fn waltz() -> Tracing { straight([(:step, "LFO"), (:three, "LBI"), (:step, "RBO")]) }

fn codes(tracing: Tracing) -> List<Text> { tracing.lobes.map(lobe => lobe.edge.code()) }

test "only the turns that can't join are broken, and the first lobe has no turn" {
  expect waltz().broken_turns().is_empty()
  muddle = straight([(:rocker, "LFO"), (:three, "LBO"), (:step, "RBO"), (:mohawk, "LFI")])
  expect muddle.broken_turns() == [1, 3]
}

test "mirroring swaps the feet and the ends of the rink" {
  expect codes(waltz().mirrored()) == ["RFO", "RBI", "LBO"]
  expect waltz().mirrored().start == Spot { x: 250, y: 0 }
}

test "a joint can't be moved within two meters of either neighbor" {
  expect waltz().with_joint(1, Spot { x: -231, y: 0 }) is none
  expect waltz().with_joint(1, Spot { x: -169, y: 0 }) is none
  expect waltz().with_joint(1, Spot { x: -170, y: 0 })?.joint(1) == Spot { x: -170, y: 0 }
}

test "removing the first lobe leaves the others where they were" {
  rest = waltz().without(0) else panic("it can be removed")
  expect codes(rest) == ["LBI", "RBO"]
  expect rest.start == Spot { x: -200, y: 0 }
}

test "half of a circle can't be removed, since the other half would have no length" {
  circle = waltz().with_joint(3, Spot { x: -200, y: 0 }) else panic("it can be closed")
  expect circle.without(1) is none
}

test "a phrase keeps its name when its first lobe is removed" {
  opener = Lobe { ..waltz().lobes[1], begins_phrase: true, phrase_name: Words("Turn") }
  rest = waltz().with_lobe(1, opener)?.without(1) else panic("it can be removed")
  expect rest.begins_phrase_at(1) and rest.lobes[1].phrase_name.shown() == "Turn"
}

test "when steps are changed to suit a new foot, a twizzle still comes out backward" {
  drawn = straight([(:step, "LFO"), (:crossover, "LFO"), (:twizzle, "LBI"), (:step, "RBO")])
  expect codes(drawn.followed_from(1) else panic("no joint moves")) == ["LFO", "RFI", "RBO", "LBI"]
}
