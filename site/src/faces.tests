import ./labels { any_overlap }
import ./phrases { phrases_of }
import ./samples

test "no two labels overlap on any sample's panel, mirrored or not" {
  for sample in samples.all().flat_map(plain => [plain, plain.mirrored()]) {
    for phrase in phrases_of(sample.tracing) {
      expect not any_overlap(phrase_panel(sample, phrase, 1).labels)
    }
  }
}

fn judges_side(sequence: Sequence) -> Text {
  shown = phrase_panel(sequence, Phrase { first: 0, end: 3 }, 1)
  mark = shown.labels.first_where(label => label.text == "J") else panic("there's no J")
  if mark.frame.left > 440 {
    "right"
  } else if mark.frame.right() < 380 {
    "left"
  } else {
    "neither"
  }
}

test "skating from left to right, judges at the bottom of the plan are on the skater's right" {
  rolls = samples.all()[2]
  expect judges_side(rolls) == "right"
  expect judges_side(rolls.mirrored()) == "left"
  expect judges_side(Sequence { ..rolls, judges: :top }) == "left"
}
