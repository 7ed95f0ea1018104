// The lines that a tracing is drawn with. Each turn gets the mark that it leaves on the ice.
import ./arc { Arc, arc_of }
import ./camera { Camera }
import ./edges { Edge }
import ./labels { Frame }
import ./point { Point }
import ./tracing { Tracing }
import ./turns { Turn }

// One lobe, and the turn into it. `arc` runs from joint to joint, and `line` is the part of it
// that's drawn. `arrow` and `mark` are SVG paths.
pub data Stroke {
  key index: Int,
  edge: Edge,
  arc: Arc,
  line: Arc,
  arrow: Text,
  mark: Text,
  // The point of the mark that's furthest from the line.
  tip: Point,
  is_broken: Bool,
}

// `size` is how large the marks are, in the camera's units.
pub fn stroke_of(tracing: Tracing, index: Int, camera: Camera, size: F64) -> Stroke {
  lobe = tracing.lobes[index]
  arc = camera.show_arc(arc_of(tracing, index))
  line = line_of(tracing, index, camera, size)
  entry = line_of(tracing, max(index - 1, 0), camera, size)
  height = size * height_of(lobe.turn)
  Stroke {
    index,
    edge: lobe.edge,
    arc,
    line,
    arrow: arrowhead(arc.point(0.5), arc.heading(0.5), size * 0.6),
    mark: if index == 0 { "" } else { mark_of(lobe.turn, entry, arc.from, line, height) },
    tip: arc.from.moved(entry.inward(1.0), height),
    is_broken: tracing.is_broken_at(index),
  }
}

// Frames that hold a stroke's line, arrow and mark, with a margin.
pub fn frames_round_stroke(
  tracing: Tracing,
  index: Int,
  camera: Camera,
  size: F64,
  margin: F64,
) -> List<Frame> {
  arc = camera.show_arc(arc_of(tracing, index))
  along = arc.points(32)
  var frames = List.filled_by(32, i => Frame.spanning(along[i..i + 2], margin))
  frames.push(Frame.spanning(corners_of_arrow(along[16], arc.heading(0.5), size * 0.6), margin))
  if index > 0 {
    frames.push(Frame.spanning(corners_round_mark(tracing, index, camera, size), margin))
  }

  frames
}

// A mark keeps within its height of the gap between two lines. Only a tick crosses to both sides.
fn corners_round_mark(tracing: Tracing, index: Int, camera: Camera, size: F64) -> List<Point> {
  turn = tracing.lobes[index].turn
  (entry, exit) = (line_of(tracing, index - 1, camera, size), line_of(tracing, index, camera, size))
  height = size * height_of(turn)
  if turn.foot == :changes { return ends_of_tick(exit, height) }
  gap = [entry.to, camera.show(Point.at(tracing.joint(index))), exit.from]
  gap.flat_map(point => [point, point.moved(entry.inward(1.0), height)])
}

// A lobe's line stops short of its turns, to leave room for their marks.
fn line_of(tracing: Tracing, index: Int, camera: Camera, size: F64) -> Arc {
  arc = camera.show_arc(arc_of(tracing, index))
  arc.trimmed(size * room_at(tracing, index), size * room_at(tracing, index + 1))
}

fn room_at(tracing: Tracing, joint: Int) -> F64 {
  if joint == 0 or joint == tracing.lobes.size { return 0.0 }
  if tracing.lobes[joint].turn.foot == :changes { 0.35 } else { 1.0 }
}

// How far a turn's mark reaches into the circle of the lobe before it.
table height_of(turn: Turn) -> F64 {
  :three or :rocker    => 1.2
  :bracket or :counter => -1.2
  :loop_turn           => 1.5
  :twizzle             => 1.0
  else                 => 0.4
}

fn mark_of(turn: Turn, entry: Arc, joint: Point, exit: Arc, height: F64) -> Text {
  (from, to, inward) = (entry.to, exit.from, entry.inward(1.0))
  match turn {
    :three | :rocker | :bracket | :counter => cusp(from, joint, joint.moved(inward, height), to)
    :edge_change => "M {from.svg()} Q {joint.svg()} {to.svg()}"
    :loop_turn => curl(from, to, inward, height)
    :twizzle => "{curl(from, joint, inward, height)} {curl(joint, to, inward, height)}"
    :step | :crossover | :chasse | :cross_roll | :mohawk | :choctaw => tick(exit, height)
  }
}

fn cusp(from: Point, joint: Point, tip: Point, to: Point) -> Text {
  "M {from.svg()} Q {joint.svg()} {tip.svg()} Q {joint.svg()} {to.svg()}"
}

// The line runs on, doubles back over the top and crosses itself.
fn curl(from: Point, to: Point, inward: F64, height: F64) -> Text {
  half = to.minus(from).times(0.5)
  top = from.plus(half).moved(inward, height)
  rise = "C {to.svg()} {top.plus(half).svg()} {top.svg()}"
  fall = "C {top.minus(half).svg()} {from.svg()} {to.svg()}"
  "M {from.svg()} {rise} {fall}"
}

// A short bar shows where the new foot is put down.
fn tick(exit: Arc, reach: F64) -> Text { path_through(ends_of_tick(exit, reach)) }

fn ends_of_tick(exit: Arc, reach: F64) -> List<Point> {
  [reach, -reach].map(distance => exit.from.moved(exit.inward(0.0), distance))
}

pub fn arrowhead(at: Point, heading: F64, size: F64) -> Text {
  "{path_through(corners_of_arrow(at, heading, size))} Z"
}

fn corners_of_arrow(at: Point, heading: F64, size: F64) -> List<Point> {
  [0.0, 140.0, -140.0].map(angle => at.moved(heading + angle, size))
}

fn path_through(points: [Point]) -> Text { "M {points.map(point => point.svg()).join(" L ")}" }
