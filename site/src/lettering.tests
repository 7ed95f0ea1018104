// The rule that a label stands nearest what it names, on a panel and on the rink. cover.tests has
// the same for the cover's numbers.
import ./checks { cautions }
import ./faces { phrase_panel }
import ./figure { Figure, draw }
import ./helpers { bare_rink, chained, flowing, hook, panels_for, scribbled, tangle }
import ./labels { any_overlap }
import ./panel { Panel }
import ./phrases { panel_stretches }
import ./pupil { gap_between, middle_of, misread_edges, misread_turns, printed }
import ./rink { Spot }
import ./samples
import ./sequence { Sequence }
import ./tracing { Lobe, Tracing }
import ./turns { Turn }
import ./words { Words }

fn expect_no_misreading(drawn: Tracing, shown: Panel, leaders: [Leader]) {
  expect misread_edges(shown.art.strokes, shown.labels, leaders: leaders) == []
  expect misread_turns(drawn, shown.art.strokes, shown.labels, leaders) == []
}

test "each label on any panel is nearest what it names, or has a line to it and a caution" {
  set_time_limit(240s)
  seed = each(0..150)
  drawn = each(flowing(seed, 12), scribbled(seed))
  found = cautions(Sequence { tracing: drawn })
  for at, stretch in panel_stretches(drawn) {
    shown = phrase_panel(Sequence { tracing: drawn }, stretch, at + 1)
    has_caution = found.any(finding => finding.text.contains("on panel {at + 1}."))
    expect_no_misreading(drawn, shown, if has_caution { shown.art.leaders } else { [] })
  }
}

test "in any tangle, each label is nearest what it names, or has a line to it" (
  start: Spot,
  lobes: [Lobe; 7],
) {
  drawn = chained(start, lobes)
  for shown in panels_for(drawn) { expect_no_misreading(drawn, shown, shown.art.leaders) }
}

fn reads_rightly(shown: Panel) -> Bool { misread_edges(shown.art.strokes, shown.labels).is_empty() }

test "all but one in fifty panels of flowing steps have room for every label beside its lobe" {
  panels = List.filled_by(150, seed => flowing(seed, 12)).flat_map(panels_for)
  expect panels.size > 500

  // Some really are crowded, so the test of any panel, with these seeds, meets lines and cautions.
  crowded = panels.count(shown => not reads_rightly(shown))
  expect crowded > 0 and crowded * 50 <= panels.size
  expect panels.count(shown => not shown.art.leaders.is_empty()) * 50 <= panels.size
  expect not panels.any(shown => any_overlap(shown.labels))
}

test "on every sample's panels, each edge's label is nearest its own lobe" {
  for sample in samples.all().flat_map(plain => [plain, plain.mirrored()]) {
    expect panels_for(sample.tracing).all(reads_rightly)
  }
}

test "where five steps curl round, each edge's label is still nearest its own lobe" {
  [shown] = panels_for(each(hook(), hook().mirrored())) else panic("it's one panel")
  expect shown.art.strokes.size == 5 and reads_rightly(shown) and not any_overlap(shown.labels)
}

// A panel of the card, and whether there's a caution about it.
fn panel_of(drawn: Tracing, number: Int) -> (Panel, Bool) {
  sequence = Sequence { tracing: drawn }
  has_caution = cautions(sequence).any(finding => finding.text.contains("on panel {number}."))
  (phrase_panel(sequence, panel_stretches(drawn)[number - 1], number), has_caution)
}

fn middle_of_label(shown: Panel, text: Str) -> Point {
  label = shown.labels.first_where(it => it.text == text) else panic("there's no {text}")
  middle_of(label.frame)
}

test "the turn into a panel's last lobe isn't named at that lobe's far end" {
  (turn, name) = each((Turn.edge_change, "change"), (Turn.bracket, "✗ bracket"))
  var lobes = samples.serpentine().tracing.lobes
  (lobes[6].turn, lobes[6].begins_phrase, lobes[7].begins_phrase) = (turn, false, true)
  for step in [6, 7] { lobes[step - 1].reminder = Words("bend") }
  drawn = chained(samples.serpentine().tracing.start, lobes)
  (shown, has_caution) = panel_of(each(drawn, drawn.mirrored()), 2)
  [first, second, third, last] = shown.art.strokes.map(it => it.arc) else panic("it has four lobes")
  middle = middle_of_label(shown, name)
  others = [first.from, second.from, third.from, last.to]
  expect others.all(joint => last.from.distance_to(middle) < joint.distance_to(middle))
    or (has_caution and shown.art.leaders.any(leader => leader.to == last.from))
}

test "an edge isn't named on top of a lobe that crosses the gap for its turn's mark" {
  (shown, has_caution) = panel_of(tangle(), 1)
  lines = shown.art.strokes.map(printed)
  middle = middle_of_label(shown, "RBI")
  expect lines.min_by(line => gap_between(middle, line)) == lines[3]
    or (has_caution and shown.art.leaders.any(leader => gap_between(leader.to, lines[3]) < 1.0))
}

test "on every sample's rink, an edge's label is nearer to its own lobe than to any other" {
  for sample in samples.all() {
    drawn = draw(sample.tracing, 0, List.filled(sample.tracing.lobes.size, "step 1"), bare_rink)
    for i, tag in drawn.tags {
      middle = Point(F64(tag.left + tag.width / 2), F64(tag.top + tag.height / 2))
      own = drawn.strokes[i].arc.distance_to(middle)
      expect drawn.strokes.all(stroke => stroke.arc.distance_to(middle) >= own)
    }
  }
}

test "on the rink, each label is nearest what it names, or has a line to it" (
  seed: u32,
  start: Spot,
  lobes: [Lobe; 7],
) {
  for drawn in [flowing(seed, 16), chained(start, lobes)] {
    Figure { strokes: lines, labels: all, leaders, .. } =
      draw(drawn, 0, List.filled(drawn.lobes.size, "step 1"), bare_rink)
    expect misread_edges(lines, all, leaders: leaders) == []
    expect misread_turns(drawn, lines, all, leaders) == []
  }
}
