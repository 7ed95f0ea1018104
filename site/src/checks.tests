import ./helpers { chained, flowing, hook, retraced, straight }
import ./rink { Spot }
import ./samples
import ./strip
import ./turns { Turn }

fn cautions_for(drawn: Tracing?) -> List<(Int, Text)> {
  sequence = Sequence { tracing: drawn else panic("that tracing was refused") }
  cautions(sequence).map(finding => (finding.index, finding.text))
}

test "the samples need no caution" {
  for sample in samples.all() { expect cautions(sample).is_empty() }
}

test "a lobe that bulges past the boards is found, though both its ends are on the ice" {
  along_boards = straight([(:step, "LFO")])
    .with_joint(0, Spot { x: -50, y: 140 })
    ?.with_joint(1, Spot { x: 50, y: 140 })
  expect cautions_for(along_boards) == [(0, "This lobe runs into the boards.")]
}

test "a lobe that doubles back is found" {
  hairpin = straight([(:step, "LFO"), (:step, "RFO")]).with_joint(2, Spot { x: -250, y: 10 })
  expect cautions_for(hairpin) == [(1, "This lobe doubles back on the one before.")]
}

test "one long lobe leaves four short ones too little room for their labels" {
  lopsided = straight(List.filled(5, (Turn.choctaw, "LFO"))).with_joint(5, Spot { x: 290, y: 0 })
  var drawn = lopsided else panic("that tracing was refused")
  for i in 1..5 {
    drawn = drawn.with_joint(i, Spot { x: -250 + 20 * i, y: 0 }) else panic("it's too short")
  }

  expect cautions_for(drawn) == [(0, "Labels overlap on panel 1. Try a shorter phrase.")]
}

test "a label that can't stand nearest its own lobe gets a caution" {
  expect cautions_for(retraced())
    == [(0, "A label has no room beside its step on panel 1. Try a shorter phrase.")]
  expect cautions_for(hook()) == []
}

test "any card gets a caution about overlapping just when some panel's labels overlap" (
  seed: u32,
  steps: u8,
) {
  drawn = flowing(seed, Int(steps) % 40)
  lobes = drawn.lobes.map(lobe => tracing.Lobe { ..lobe, begins_phrase: lobe.counts > 1 })
  sequence = Sequence { tracing: chained(drawn.start, lobes) }
  expect cautions(sequence).any(finding => finding.text.contains("overlap"))
    == strip.panels_of(sequence).any(shown => any_overlap(shown.labels))
}
