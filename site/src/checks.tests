import random
import ./helpers { chained, flowing, hook, retraced, straight, tangle }
import ./pupil { gap_between, middle_of, misread_edges, misread_turns, printed }
import ./rink { Spot }
import ./samples
import ./turns { Turn }
import ./strip

fn cautions_for(drawn: Tracing?) -> List<(Int, Text)> {
  sequence = Sequence { tracing: drawn else panic("that tracing was refused") }
  cautions(sequence).map(finding => (finding.index, finding.text))
}

test "the samples need no caution" {
  for sample in samples.all() { expect cautions(sample).is_empty() }
}

test "a lobe that bulges past the boards is found, though both its ends are on the ice" {
  along_boards = straight([(:step, "LFO")])
    .with_joint(0, Spot { x: -50, y: 140 })
    ?.with_joint(1, Spot { x: 50, y: 140 })
  expect cautions_for(along_boards) == [(0, "This lobe runs into the boards.")]
}

test "a lobe that doubles back is found" {
  hairpin = straight([(:step, "LFO"), (:step, "RFO")]).with_joint(2, Spot { x: -250, y: 10 })
  expect cautions_for(hairpin) == [(1, "This lobe doubles back on the one before.")]
}

test "one long lobe leaves four short ones too little room for their labels" {
  lopsided = straight(List.filled(5, (Turn.choctaw, "LFO"))).with_joint(5, Spot { x: 290, y: 0 })
  var drawn = lopsided else panic("that tracing was refused")
  for i in 1..5 {
    drawn = drawn.with_joint(i, Spot { x: -250 + 20 * i, y: 0 }) else panic("it's too short")
  }

  expect cautions_for(drawn) == [(0, "Labels overlap on panel 1. Try a shorter phrase.")]
}

test "a label that can't stand nearest its own lobe gets a caution" {
  expect cautions_for(retraced())
    == [(0, "A label has no room beside its step on panel 1. Try a shorter phrase.")]
  expect cautions_for(hook()) == []
}

test "no panel has an edge's label nearer another lobe without a caution" {
  var misleading = 0
  for seed in 0..150 {
    sequence = Sequence { tracing: flowing(seed, 12) }
    for at, stretch in panel_stretches(sequence.tracing) {
      shown = phrase_panel(sequence, stretch, at + 1)
      if misread_edges(shown.art.strokes, shown.labels).is_empty() { continue }
      misleading += 1
      expect cautions(sequence).any(finding => finding.text.contains("on panel {at + 1}."))
    }
  }

  expect misleading > 0
}

// A panel of the card, and whether there's a caution about it.
fn panel_of(drawn: Tracing, number: Int) -> (Panel, Bool) {
  sequence = Sequence { tracing: drawn }
  has_caution = cautions(sequence).any(finding => finding.text.contains("on panel {number}."))
  (phrase_panel(sequence, panel_stretches(drawn)[number - 1], number), has_caution)
}

fn middle_of_label(shown: Panel, text: Str) -> point.Point {
  label = shown.labels.first_where(it => it.text == text) else panic("there's no {text}")
  middle_of(label.frame)
}

test "the turn into a panel's last lobe isn't named at that lobe's far end" {
  (turn, name) = each((Turn.edge_change, "change"), (Turn.bracket, "✗ bracket"))
  var lobes = samples.serpentine().tracing.lobes
  (lobes[6].turn, lobes[6].begins_phrase, lobes[7].begins_phrase) = (turn, false, true)
  for step in [6, 7] { lobes[step - 1].reminder = Words("bend") }
  drawn = chained(samples.serpentine().tracing.start, lobes)
  (shown, has_caution) = panel_of(each(drawn, drawn.mirrored()), 2)
  [first, second, third, last] = shown.art.strokes.map(it => it.arc) else panic("it has four lobes")
  middle = middle_of_label(shown, name)
  others = [first.from, second.from, third.from, last.to]
  expect others.all(joint => last.from.distance_to(middle) < joint.distance_to(middle))
    or (has_caution and shown.art.leaders.any(leader => leader.to == last.from))
}

test "an edge isn't named on top of a lobe that crosses the gap for its turn's mark" {
  (shown, has_caution) = panel_of(tangle(), 1)
  lines = shown.art.strokes.map(printed)
  middle = middle_of_label(shown, "RBI")
  expect lines.min_by(line => gap_between(middle, line)) == lines[3]
    or (has_caution and shown.art.leaders.any(leader => gap_between(leader.to, lines[3]) < 1.0))
}

// Anywhere on the rink to anywhere else, with a reminder on each step to leave the least room.
fn scribbled(seed: Int) -> Tracing {
  var rng = random.new(seed)
  lobes = flowing(seed, 10).lobes.map(lobe => tracing.Lobe {
    ..lobe,
    end: Spot { x: rng.between(-260, 260), y: rng.between(-140, 140) },
    sweep: rng.between(30, 240),
    reminder: Words("bend"),
  })

  chained(Spot { x: 0, y: 0 }, lobes)
}

test "each label on any panel is nearest what it names, or has a line to it and a caution" {
  set_time_limit(240s)
  seed = each(0..150)
  drawn = each(flowing(seed, 12), scribbled(seed))
  found = cautions(Sequence { tracing: drawn })
  for at, stretch in panel_stretches(drawn) {
    shown = phrase_panel(Sequence { tracing: drawn }, stretch, at + 1)
    has_caution = found.any(finding => finding.text.contains("on panel {at + 1}."))
    leaders = if has_caution { shown.art.leaders } else { [] }
    expect misread_edges(shown.art.strokes, shown.labels, leaders: leaders) == []
    expect misread_turns(drawn, shown.art.strokes, shown.labels, leaders) == []
  }
}

test "any card gets a caution about overlapping just when some panel's labels overlap" (
  seed: u32,
  steps: u8,
) {
  drawn = flowing(seed, Int(steps) % 40)
  lobes = drawn.lobes.map(lobe => tracing.Lobe { ..lobe, begins_phrase: lobe.counts > 1 })
  sequence = Sequence { tracing: helpers.chained(drawn.start, lobes) }
  expect cautions(sequence).any(finding => finding.text.contains("overlap"))
    == strip.panels_of(sequence).any(shown => any_overlap(shown.labels))
}
