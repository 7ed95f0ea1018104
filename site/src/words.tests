fn flipped(text: Str) -> Text { Words(text).mirrored().shown() }

test "sides, rotations and edges are swapped, in the case that they were typed in" {
  expect flipped("Left arm up, look RIGHT") == "Right arm up, look LEFT"
  expect flipped("hold the LFO—L hip down") == "hold the RFO—R hip down"
  expect flipped("clockwise, then counter-clockwise") == "counterclockwise, then clockwise"
  expect flipped("left-right-left") == "right-left-right"
  expect flipped("look right after the turn") == "look left after the turn"
  expect flipped("arms right on 3") == "arms left on 3"
}

test "other words are left alone" {
  text = each("stay upright", "turn right away", "right on the beat", "für Élise", "⛸ 滑る", "")
  expect flipped(text) == text
}

test "a side is swapped however it's spelled" {
  expect flipped("spin counter clockwise") == "spin clockwise"
  expect flipped("LFO×2") == "RFO×2"
  expect flipped("LFOI, then push off RF") == "RFOI, then push off LF"
}

test "a word that only looks like a side is left alone" {
  text = each("arms in L position", "feet at right angles", "breathe right after", "lève l'épaule")
  expect flipped(text) == text
}

test "any text can be mirrored, and comes back as it was typed" (text: Text) {
  expect flipped(text).is_empty() == text.is_empty()
  expect Words(text).mirrored().mirrored().shown() == text
}
