import ./arc { arc_of }
import ./helpers { chained, flowing, hook, panels_for }
import ./labels { any_overlap }
import ./phrases { panel_stretches }
import ./pupil { middle_of }
import ./rink { Spot }
import ./samples
import ./words { Words }

test "no two labels overlap on any sample's panel, mirrored or not" {
  for sample in samples.all().flat_map(plain => [plain, plain.mirrored()]) {
    for stretch in panel_stretches(sample.tracing) {
      expect not any_overlap(phrase_panel(sample, stretch, 1).labels)
    }
  }
}

fn judges_side(sequence: Sequence) -> Text {
  shown = phrase_panel(sequence, Stretch { first: 0, end: 3 }, 1)
  mark = shown.labels.first_where(label => label.text == "J") else panic("there's no J")
  if mark.frame.left > 440 {
    "right"
  } else if mark.frame.right() < 380 {
    "left"
  } else {
    "neither"
  }
}

test "skating from left to right, judges at the bottom of the plan are on the skater's right" {
  rolls = samples.swing_rolls()
  expect judges_side(rolls) == "right"
  expect judges_side(rolls.mirrored()) == "left"
  expect judges_side(Sequence { ..rolls, judges: :top }) == "left"
}

test "five steps with five reminders still fit one panel, with nothing overlapping" {
  sample = samples.serpentine()
  lobes =
    sample.tracing.lobes.map(lobe => tracing.Lobe { ..lobe, reminder: Words("bend the knee") })
  full = Sequence {
    ..sample,
    tracing: Tracing.of(sample.tracing.start, lobes) else panic("refused"),
  }

  first = each(0..=7)
  shown = phrase_panel(full, Stretch { first, end: first + 5 }, 1)
  expect shown.labels.count(label => label.role == :plain) == 5 and not any_overlap(shown.labels)
}

test "on any panel, a line leads up to the start from an arrow that's below the whole stretch" (
  seed: u32,
  start: Spot,
  lobes: [tracing.Lobe; 7],
) {
  for shown in [hook(), flowing(seed, 12), chained(start, lobes)].flat_map(panels_for) {
    (arrow, entry) = shown.art.way_in else panic("there's no way in")
    first = shown.art.strokes[0].arc
    expect entry == first.from and arrow.x == entry.x and safe_area.covers(arrow)
    expect first.point(0.01).y < entry.y
    for point in shown.art.strokes.flat_map(stroke => stroke.arc.points(40)) {
      expect F64(heading_bottom) < point.y < arrow.y - 17.0 and safe_area.covers(point)
    }

    for label in shown.labels {
      if label.role == :plain { expect arrow.y + 17.0 < F64(label.frame.top) }
    }
  }
}

// The arrow is solid black, and this is the box round it.
fn is_arrow_clear(shown: Panel) -> Bool {
  (arrow, _) = shown.art.way_in else panic("there's no way in")
  (x, y) = (arrow.x.to_int_clamped(), arrow.y.to_int_clamped())
  box = Frame { left: x - 11, top: y - 17, width: 23, height: 30 }
  not shown.labels.any(label => label.frame.overlaps(box))
}

test "where a phrase is crowded at its start, no label is printed on the arrow" {
  expect panels_for(flowing(each(129, 176), 5)).all(is_arrow_clear)
}

test "on any panel, every label is clear of the black arrow" (
  seed: u32,
  start: Spot,
  lobes: [tracing.Lobe; 7],
) {
  expect [flowing(seed, 12), chained(start, lobes)].flat_map(panels_for).all(is_arrow_clear)
}

test "on all but one in fifty panels, the dotted line from the arrow misses every label" {
  panels = List.filled_by(150, seed => flowing(seed, 24)).flat_map(panels_for)
  struck = panels.count(shown => {
    (arrow, entry) = shown.art.way_in else panic("there's no way in")
    line = List.filled_by(100, i => arrow.plus(entry.minus(arrow).times(F64(i) / 100.0)))
    shown.labels.any(label => line.any(dot => label.frame.covers(dot)))
  })

  expect struck * 50 <= panels.size
}

fn is_same_way(one: F64, other: F64) -> Bool { point.normal_angle(one - other).abs() < 2.0 }

test "on any panel, the tiny rink and its J are turned just as the diagram is" (
  seed: u32,
  judges: rink.Judges,
) {
  drawn = flowing(seed, 12)
  for stretch in panel_stretches(drawn) {
    shown = phrase_panel(Sequence { tracing: drawn, judges }, stretch, 1)
    (on_ice, on_card) = (arc_of(drawn, stretch.first), shown.art.strokes[0].arc)
    turned_by = on_card.from.angle_to(on_card.to) - on_ice.from.angle_to(on_ice.to)
    inset = shown.art.inset else panic("there's no tiny rink")
    letter = shown.labels.first_where(label => label.text == "J") else panic("there's no J")
    toward_judges = turned_by + if judges == :top { -90.0 } else { 90.0 }
    expect is_same_way(inset.camera.angle, turned_by) and inset.judges == judges
    expect is_same_way(inset.camera.center.angle_to(middle_of(letter.frame)), toward_judges)
    expect inset.entries == [inset.camera.show(on_ice.from)]

    // Just this stretch is picked out from the whole tracing.
    expect inset.part.starts_with("M {inset.entries[0].svg()}") and inset.whole.contains(inset.part)
    expect inset.part.words().list().count(word => word == "A") == stretch.end - stretch.first
  }
}

test "every step's counts stand under its edge, and again before its reminder" (seed: u32) {
  drawn = flowing(seed, 12)
  var counts = List<Text>(), reminders = List<Text>(), beat = 0
  for lobe in drawn.lobes {
    first = if lobe.begins_phrase { 1 } else { beat + 1 }
    beat = first + lobe.counts - 1
    spoken = if first == beat { "{beat}" } else { "{first}–{beat}" }
    counts.push("{lobe.edge.code()} {spoken}")
    if lobe.reminder.typed != "" { reminders.push("{spoken} {lobe.reminder.typed}") }
  }

  printed = panels_for(drawn).flat_map(shown => shown.labels)
  var stacked = List<Text>()
  for at, label in printed {
    if label.role is not :left_edge | :right_edge { continue }
    under = printed[at + 1]
    expect under.frame.top == label.frame.bottom()
    expect middle_of(under.frame).x.is_near(middle_of(label.frame).x, 1.0)
    stacked.push("{label.text} {under.text}")
  }

  expect stacked == counts
  expect printed.filter(label => label.role == :plain).map(label => label.text) == reminders
}

// Each panel's name, with whatever is written under that.
fn headings_of(drawn: Tracing) -> List<Text> {
  panel_stretches(drawn).map(stretch => {
    number = 1 + panel_stretches(drawn).count(other => other.first < stretch.first)
    top = phrase_panel(Sequence { tracing: drawn }, stretch, number).labels
      .filter(label => label.frame.bottom() <= heading_bottom)
    expect not any_overlap(top)
    top[1..].map(label => label.text).filter(text => text != "J").join(", ")
  })
}

test "a panel that a phrase runs on to has that phrase's name, and not one that's hidden" {
  var lobes = helpers.lengthy(17).lobes
  lobes[0].phrase_name = Words("Left side")
  lobes[5].phrase_name = Words("Hidden")
  lobes[6].begins_phrase = true
  drawn = chained(helpers.lengthy(17).start, lobes)
  expect headings_of(drawn) == [
    "Left side",
    "Left side, continued",
    "Phrase 3",
    "Phrase 3, continued",
    "Phrase 3, continued",
  ]
  expect headings_of(drawn.mirrored())[1] == "Right side, continued"
}
