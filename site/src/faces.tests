import ./labels { any_overlap }
import ./phrases { phrases_of }
import ./samples
import ./words { Words }

test "no two labels overlap on any sample's panel, mirrored or not" {
  for sample in samples.all().flat_map(plain => [plain, plain.mirrored()]) {
    for phrase in phrases_of(sample.tracing) {
      expect not any_overlap(phrase_panel(sample, phrase, 1).labels)
    }
  }
}

fn judges_side(sequence: Sequence) -> Text {
  shown = phrase_panel(sequence, Phrase { first: 0, end: 3 }, 1)
  mark = shown.labels.first_where(label => label.text == "J") else panic("there's no J")
  if mark.frame.left > 440 {
    "right"
  } else if mark.frame.right() < 380 {
    "left"
  } else {
    "neither"
  }
}

test "skating from left to right, judges at the bottom of the plan are on the skater's right" {
  rolls = samples.all()[2]
  expect judges_side(rolls) == "right"
  expect judges_side(rolls.mirrored()) == "left"
  expect judges_side(Sequence { ..rolls, judges: :top }) == "left"
}

test "five steps with five reminders still fit one panel, with nothing overlapping" {
  sample = samples.serpentine()
  lobes =
    sample.tracing.lobes.map(lobe => tracing.Lobe { ..lobe, reminder: Words("bend the knee") })
  full = Sequence {
    ..sample,
    tracing: Tracing.of(sample.tracing.start, lobes) else panic("refused"),
  }

  first = each(0..=7)
  shown = phrase_panel(full, Phrase { first, end: first + 5 }, 1)
  expect shown.labels.count(label => label.role == :plain) == 5 and not any_overlap(shown.labels)
}
