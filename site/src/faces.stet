// What's printed on a phrase's panel, and on the panel for notes.
import ./arc { arcs_of }
import ./camera { Camera }
import ./figure { Figure, Stage }
import ./labels { Frame, Label, any_overlap }
import ./layout { Layout, layout_of }
import ./panel { Art, Inset, Panel, safe_area }
import ./phrases { Stretch }
import ./point { Point }
import ./seams { is_from_line, is_next_line }
import ./sequence { Sequence }
import ./tracing { Tracing }

// From the top, a phrase's panel has its heading, its diagram and any reminders, with a line ruled
// between each and the next.
const heading_bottom = 160
const rule_to_diagram = 4
const rule_to_reminders = 6
const reminder_height = 34

// The tiny rink stands at the right of the heading.
const inset_camera = Camera { scale: 0.19, center: Point(410.0, 90.0) }

// Labels keep this far from the middle of the entry arrow.
const arrow_reach = Point { x: 14.0, y: 18.0 }

// The sizes of type to try, in order. After them all comes one more try, in `cramped_size`.
table roomy_sizes(steps: Int) -> List<Size> {
  1..=3 => [42, 38, 34]
  4     => [38, 34]
  else  => [34]
}

const cramped_size = 30

// The middle of a panel, turned by `angle`. `way_in` runs from the arrow up to the first joint.
data Diagram { drawn: Figure, angle: F64, way_in: (Point, Point), next: Label?, from: Label? }

pub fn phrase_panel(sequence: Sequence, stretch: Stretch, number: Int) -> Panel {
  // Each of its steps is drawn, and a line leads from the arrow to the start of the first.
  claim figure.shows(result.art.strokes, sequence.tracing, stretch.first, stretch.end)
  claim result.art.way_in is some((arrow, start))
    and identical(start, result.art.strokes[0].arc.from)
    and identical(arrow.x, start.x)

  // It names the turn at each end that has another panel beyond it.
  claim stretch.first == 0
    or any label in result.labels { is_from_line(label.text, sequence.tracing, stretch.first) }
  claim stretch.end == sequence.tracing.lobes.size
    or any label in result.labels { is_next_line(label.text, sequence.tracing, stretch.end) }

  reminders = reminders_of(sequence.tracing, stretch)
  floor = safe_area.bottom() - reminders.size * reminder_height - rule_to_reminders
  rules: List<Int> = if reminders.is_empty() { [heading_bottom] } else { [heading_bottom, floor] }
  Diagram { drawn, angle, way_in, next, from } =
    diagram_of(sequence.tracing, stretch, area_above(floor))
  inset = inset_of(sequence, stretch, angle)
  others = heading_of(sequence.tracing, stretch, number) + [inset.judges_label("J")] + drawn.labels
  seam_lines = [next, from].filter_map(line => line)
  spec (next_at, from_at) = (others.size, others.size + seam_lines.size - 1)
  made = Panel(
    Art { rules, strokes: drawn.strokes, leaders: drawn.leaders, inset, way_in },
    others + seam_lines + reminders,
  )

  prove stretch.end == sequence.tracing.lobes.size
    or is_next_line(made.labels[next_at].text, sequence.tracing, stretch.end)
  prove stretch.first == 0
    or is_from_line(made.labels[from_at].text, sequence.tracing, stretch.first)
  made
}

fn area_above(floor: Int) -> Frame {
  (top, bottom) = (heading_bottom + rule_to_diagram, floor - rule_to_diagram)
  Frame { ..safe_area, top, height: bottom - top }
}

fn diagram_of(tracing: Tracing, stretch: Stretch, area: Frame) -> Diagram {
  size = roomy_sizes(stretch.size())[0]
  Layout { camera, arrow_y, next, from } =
    layout_of(tracing, stretch, area, figure.mark_size_for(size))
  entry = camera.show(Point.at(tracing.joint(stretch.first)))
  arrow = Point(entry.x, arrow_y)
  stage = Stage {
    camera,
    area,
    size,
    names_first_turn: false,
    keep_clear: points_between(arrow, entry),
    solids: [Frame.around(arrow, arrow_reach)],
    reserved: [next, from].filter_map(line => line?.frame),
  }

  drawn = legible_figure(tracing, stretch, stage)
  Diagram { drawn, angle: camera.angle, way_in: (arrow, entry), next, from }
}

fn points_between(from: Point, to: Point) -> List<Point> {
  List.filled_by(24, i => from.plus(to.minus(from).times(F64(i) / 24.0)))
}

// If labels would overlap or go astray, this tries placing them in another order, and then in
// smaller type, and last of all closer in. If no try is faultless, it takes the first of those that
// come nearest.
fn legible_figure(tracing: Tracing, stretch: Stretch, take stage: Stage) -> Figure {
  spec camera = (old stage).camera
  claim is_figure_of(result, tracing, stretch, camera)

  counts = stretch.counts(tracing)
  var tries = List<Figure>()
  for size in roomy_sizes(stretch.size()) + [cramped_size] {
    invariant every tried in tries { is_figure_of(tried, tracing, stretch, camera) }

    (stage.size, stage.is_cramped) = (size, size == cramped_size)
    for turns_first in [true, false] {
      drawn = figure.draw(tracing, stretch.first, counts, stage, turns_first: turns_first)
      if faults_of(drawn) == (false, 0) { return drawn }
      tries.push(drawn)
    }
  }

  tries.min_by(faults_of) else panic("nothing was tried")
}

spec fn is_figure_of(drawn: Figure, tracing: Tracing, stretch: Stretch, camera: Camera) -> Bool {
  figure.shows(drawn.strokes, tracing, stretch.first, stretch.end)
    and every stroke in drawn.strokes {
      identical(stroke.arc.from, camera.show(Point.at(tracing.joint(stroke.index))))
    }
}

// Overlapping is worse than any number of labels astray.
fn faults_of(drawn: Figure) -> (Bool, Int) { (any_overlap(drawn.labels), drawn.leaders.size) }

fn heading_of(tracing: Tracing, stretch: Stretch, number: Int) -> List<Label> {
  name = stretch.phrase_name(tracing)
  counts = tracing.lobes[stretch.first..stretch.end].sum(lobe => lobe.counts)
  beside_inset = Frame { ..safe_area, width: 312 }

  // A phrase with no name goes by the number of its first panel.
  began_on = number - stretch.panels_before(tracing)
  var lines: List<Label> = [
    Label(:note, "No.{number} · {counts.with_noun("count", "counts")}", 30, top: 40),
    Label(:heading, if name.is_blank() { "Phrase {began_on}" } else { name.trim() }, 50, top: 80),
  ]

  if began_on < number { lines.push(Label(:note, "continued", 28, top: 130)) }
  lines.map(label => label.fitted_in(beside_inset))
}

// Reminders fill the foot of the panel, each after the count that it belongs to, which is bold.
fn reminders_of(tracing: Tracing, stretch: Stretch) -> List<Label> {
  var lines = List<(Text, Text)>()
  for i, spoken in stretch.counts(tracing) {
    words = tracing.lobes[stretch.first + i].reminder.shown()
    if not words.is_blank() { lines.push((spoken, words.trim())) }
  }

  top = safe_area.bottom() - lines.size * reminder_height
  List.filled_by(lines.size, i => {
    (spoken, words) = lines[i]
    line = Label(:plain, "{spoken} {words}", reminder_height, top: top + i * reminder_height)
    Label { ..line, bold_end: spoken.size }
  })
}

// The tiny rink is turned with the diagram, so the judges are where the skater will find them.
fn inset_of(sequence: Sequence, stretch: Stretch, angle: F64) -> Inset {
  camera = Camera { ..inset_camera, angle }
  Inset {
    camera,
    judges: sequence.judges,
    whole: path_of(sequence.tracing, Stretch.whole(sequence.tracing), camera),
    part: path_of(sequence.tracing, stretch, camera),
    entries: [camera.show(Point.at(sequence.tracing.joint(stretch.first)))],
  }
}

fn path_of(tracing: Tracing, stretch: Stretch, camera: Camera) -> Text {
  arcs_of(tracing, stretch).map(arc => camera.show_arc(arc).svg()).join(" ")
}

pub fn notes_panel() -> Panel {
  Panel(Art { rules: List.filled_by(8, i => 140 + 72 * i) }, [
    Label(:note, "LESSON NOTES", 24, top: 28),
  ])
}
