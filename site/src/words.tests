fn flipped(text: Str) -> Text { Words(text).mirrored().shown() }

test "sides, rotations and edges are swapped, in the case that they were typed in" {
  expect flipped("Left arm up, look RIGHT") == "Right arm up, look LEFT"
  expect flipped("hold the LFO—L hip down") == "hold the RFO—R hip down"
  expect flipped("clockwise, then counter-clockwise") == "counterclockwise, then clockwise"
  expect flipped("left-right-left") == "right-left-right"
  expect flipped("look right after the turn") == "look left after the turn"
  expect flipped("arms right on 3") == "arms left on 3"
}

test "a side is swapped in an idiom too" {
  expect flipped("turn right after 3") == "turn left after 3"
  expect flipped("Right away") == "Left away"
  expect flipped("turn right away") == "turn left away"
  expect flipped("right on the beat") == "left on the beat"
  expect flipped("breathe right after") == "breathe left after"
}

test "other words are left alone" {
  text = each("stay upright", "für Élise", "⛸ 滑る", "")
  expect flipped(text) == text
}

test "a side is swapped however it's spelled" {
  expect flipped("spin counter clockwise") == "spin clockwise"
  expect flipped("LFO×2") == "RFO×2"
  expect flipped("LFOI, then push off RF") == "RFOI, then push off LF"
}

test "a word that only looks like a side is left alone" {
  text = each("arms in L position", "feet at right angles", "lève l'épaule")
  expect flipped(text) == text
}

// Things that a coach writes, and what she'd write for a pupil who turns the other way.
const cues = [
  ("left arm up", "right arm up"),
  ("lean right", "lean left"),
  ("look right after", "look left after"),
  ("R hip", "L hip"),
  ("drift leftward", "drift rightward"),
  ("rightwards", "leftwards"),
  ("clockwise", "counterclockwise"),
  ("counter clockwise", "clockwise"),
  ("Anti clockwise", "Clockwise"),
  ("anti-clockwise", "clockwise"),
  ("ccw", "cw"),
  ("ACW", "CW"),
  ("LF", "RF"),
  ("RB crossovers", "LB crossovers"),
  ("LH on hip", "RH on hip"),
  ("RFI3", "LFI3"),
  ("XB-LBI", "XB-RBI"),
  ("LFOI", "RFOI"),
  ("RFIO", "LFIO"),
  ("LBOI", "RBOI"),
  ("RBIO", "LBIO"),
  ("L-shaped arms", "L-shaped arms"),
  ("the L position", "the L position"),
  ("left foot at a right angle", "right foot at a right angle"),
  ("breathe right after", "breathe left after"),
  ("look ahead right away", "look ahead left away"),
  ("upright", "upright"),
  ("léger", "léger"),
  ("2", "2"),
]

const joiners = [" ", ", ", "/", " + ", "×", "→", " then ", " (", "—"]

test "any string of cues is mirrored cue by cue, in capitals too" (picks: [(u8, u8); 4]) {
  var written = "", wanted = ""
  for (which, how) in picks {
    (cue, opposite_cue) = cues[Int(which) % cues.size]
    joiner = joiners[Int(how) % joiners.size]
    written.add("{cue}{joiner}")
    wanted.add("{opposite_cue}{joiner}")
  }

  expect flipped(written) == wanted
  expect flipped(written.upper_ascii()) == wanted.upper_ascii()
}

const neighbors = [
  "turn", "look", "the", "get it", "away", "after", "before", "on time", "on the beat", "3", "",
]

test "left and right are swapped beside any words, and whatever they were typed over" (
  before: u8,
  after: u8,
  which: u8,
) {
  round = [before, after].map(pick => neighbors[Int(pick) % neighbors.size])
  earlier = Words(cues[Int(which) % cues.size].0).mirrored()
  for (side, other) in [(" left ", " right "), (" right ", " left ")] {
    expect flipped(round.join(side)) == round.join(other)
    expect earlier.rewritten(round.join(side)).mirrored().shown() == round.join(other)
  }
}

test "any text can be mirrored, and comes back as it was typed" (text: Text) {
  expect flipped(text).is_empty() == text.is_empty()
  expect Words(text).mirrored().mirrored().shown() == text
}

// Types a letter at a time, first at the end and then at the start.
fn typed_round(take words: Words, before: Str, after: Str) -> Words {
  for char in after.chars { words = words.rewritten("{words.shown()}{char}") }
  rest = words.shown()
  var start = ""
  for char in before.chars {
    start.push_char(char)
    words = words.rewritten("{start}{rest}")
  }

  words
}

test "whatever is typed round a mirrored cue, it comes back as it was, again and again" (
  which: u8,
  how: u8,
) {
  all = cues.map(cue => cue.0) + ["hip left after 3", "left before right", "step left on time"]
  (cue, joiner) = (all[Int(which) % all.size], joiners[Int(how) % joiners.size])
  once = typed_round(Words(cue).mirrored(), "bend{joiner}", "{joiner}hold").mirrored()
  expect once.shown() == ["bend", cue, "hold"].join(joiner)
  twice = typed_round(once, "", " it").mirrored()
  expect twice.shown() == ["bend", flipped(cue), "hold it"].join(joiner)
}

test "words that are new while mirrored are read afresh" {
  mirrored = Words("left arm up").mirrored()
  expect typed_round(mirrored, "", " right away").mirrored().shown() == "left arm up left away"
  expect typed_round(mirrored, "", ", look left").mirrored().shown() == "left arm up, look right"
  expect typed_round(mirrored.rewritten("g"), "", "o right away").mirrored().shown()
    == "go left away"
  expect typed_round(mirrored, "", ", right angle").mirrored().shown() == "left arm up, right angle"
  expect typed_round(mirrored.rewritten("a"), "", " right angle").mirrored().shown()
    == "a right angle"
  expect Words("right angle").mirrored().rewritten("right arm").mirrored().shown() == "left arm"
}
