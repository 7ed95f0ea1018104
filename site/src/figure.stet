// Some lobes of a tracing, drawn and labeled. The rink plan is one figure, and each panel has one.
// A lobe's line and its label are made here from the same edge.
import ./arc { Arc }
import ./camera { Camera }
import ./labels { Frame, Label, Leader }
import ./lettering { Berth, Lettering, Shape, Target, blot }
import ./point { Point }
import ./strokes { Stroke, stroke_of }
import ./tracing { Tracing }

// For each stroke, `tags` has the frame round its edge's label and its note.
pub data Figure {
  strokes: List<Stroke>,
  labels: List<Label>,
  leaders: List<Leader>,
  tags: List<Frame>,
}

// Where a figure is drawn, and the height of its edge labels, which everything else is sized by.
// Labels stay off the other lines in `keep_clear`, the black shapes in `solids`, and the
// lettering in `reserved`.
pub data Stage {
  camera: Camera,
  area: Frame,
  size: Size,
  // A panel names the turn into its first lobe in a line of its own.
  names_first_turn: Bool = true,
  // Labels may also stand right up against what they name.
  is_cramped: Bool = false,
  keep_clear: List<Point> = [],
  solids: List<Frame> = [],
  reserved: List<Frame> = [],
}

pub fn mark_size_for(size: Size) -> F64 { F64(size) * 0.6 }

fn Stage.mark_size(self) -> F64 { mark_size_for(@size) }

fn Stage.small_size(self) -> Size { @size * 4 / 5 }

// How far a label may stand from what it names, best first. `usual` is measured in marks.
fn Stage.gaps(self, usual: [F64]) -> List<F64> {
  var gaps: List<F64> = usual
  if @is_cramped { gaps.push(0.25) }
  gaps.map(gap => gap * @mark_size())
}

// Draws a lobe for each of `notes`, beginning with lobe `first`. A note goes under the edge's
// label. Turns usually get first choice of room, since a turn's name has to be at its joint.
pub fn draw(
  tracing: Tracing,
  first: Int,
  notes: [Text],
  stage: Stage,
  turns_first: Bool = true,
) -> Figure {
  claim shows(result.strokes, tracing, first, first + notes.size)
  claim every stroke in result.strokes {
    identical(stroke.arc.from, stage.camera.show(Point.at(tracing.joint(stroke.index))))
  }

  mark_size = stage.mark_size()
  drawn = List.filled_by(notes.size, i => stroke_of(tracing, first + i, stage.camera, mark_size))
  ink = drawn.flat_map(stroke => stroke.arc.points(16) + blot(stroke.tip, mark_size / 3.0))
  var letters =
    Lettering(stage.area, ink + stage.keep_clear, solids: stage.solids, reserved: stage.reserved)
  if turns_first { letter_turns(edit letters, tracing, drawn, stage) }
  tags = letter_edges(edit letters, drawn, notes, stage)
  if not turns_first { letter_turns(edit letters, tracing, drawn, stage) }
  Figure { strokes: drawn, labels: letters.placed, leaders: letters.leaders, tags }
}

// There's a stroke for each lobe from `first` up to `end`, in order. It has that lobe's edge and
// curve, and is marked as broken just if its turn is.
pub spec fn shows(drawn: [Stroke], tracing: Tracing, first: Int, end: Int) -> Bool {
  drawn.size == end - first and every i, stroke in drawn {
    stroke.index == first + i
      and stroke.edge == tracing.lobes[stroke.index].edge
      and stroke.arc.curve == stroke.edge.curve
      and stroke.is_broken == tracing.is_broken_at(stroke.index)
  }
}

fn letter_turns(edit letters: Lettering, tracing: Tracing, drawn: [Stroke], stage: Stage) {
  // A turn's name can be taken for any joint that's drawn, including the first and the last.
  var joints = drawn.map(stroke => Shape.dot(stroke.arc.from))
  if drawn.last() is some(last) { joints.push(:dot(last.arc.to)) }
  for i, stroke in drawn {
    if i == 0 and not stage.names_first_turn { continue }
    label = turn_label(tracing, stroke, stage.small_size()) else continue
    target = Target { own: joints[i], rivals: joints[..i] + joints[i + 1..] }
    _ = letters.place([label], round_joint(stroke.arc, stage), target)
  }
}

fn letter_edges(
  edit letters: Lettering,
  drawn: [Stroke],
  notes: [Text],
  stage: Stage,
) -> List<Frame> {
  lobes = drawn.map(stroke => Shape.line(stroke.arc))
  var tags = List<Frame>()
  for i, stroke in drawn {
    lines = [edge_label(stroke, stage.size), Label(:note, notes[i], stage.small_size())]

    // A lobe's line stops short of its joints. The gap may be read as part of another lobe, but a
    // label can't count on its being read as part of its own.
    target = Target { own: :line(stroke.line), rivals: lobes[..i] + lobes[i + 1..] }
    tags.push(letters.place(lines, beside_lobe(stroke.arc, stage), target))
  }

  tags
}

fn edge_label(stroke: Stroke, size: Size) -> Label {
  Label(if stroke.edge.foot == :left { :left_edge } else { :right_edge }, stroke.edge.code(), size)
}

fn turn_label(tracing: Tracing, stroke: Stroke, size: Size) -> Label? {
  Label(
    if stroke.is_broken { :broken_turn } else { :turn },
    try tracing.turn_name_at(stroke.index),
    size,
  )
}

fn beside_lobe(arc: Arc, stage: Stage) -> List<Berth> {
  var berths = List<Berth>()
  for distance in stage.gaps([0.6, 1.5, 2.8]) {
    for part in [0.5, 0.4, 0.6, 0.25, 0.75] {
      for angle in [arc.inward(part) + 180.0, arc.inward(part)] {
        berths.push(Berth { subject: arc.point(part), angle, gap: distance })
      }
    }
  }

  berths
}

fn round_joint(arc: Arc, stage: Stage) -> List<Berth> {
  var berths = List<Berth>()
  for distance in stage.gaps([0.9, 1.7, 2.6]) {
    for offset in [180.0, 0.0, 150.0, 210.0, 30.0, -30.0, 120.0, 240.0, 60.0, -60.0] {
      angle = arc.inward(0.0) + offset
      berths.push(Berth { subject: arc.from, angle, gap: distance })
    }
  }

  berths
}
