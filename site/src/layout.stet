// Shares the middle of a panel between a stretch, its arrow, and the lines about its seams.
import ./arc { arcs_of }
import ./camera { Camera }
import ./framing { Framing }
import ./labels { Frame, Label }
import ./phrases { Stretch }
import ./point { Point }
import ./seams { from_line, next_line }
import ./strokes { frames_round_stroke }
import ./tracing { Tracing }

// A line's frame keeps this far from the middle of a stroke's ink, and from the middle of the
// arrow.
const clearance = 7.0
const arrow_clearance = Point { x: 22.0, y: 16.0 }

// The stretch gives up this much height at a time.
const notch = 4

// The arrow is straight below the start of the stretch, with its middle at `arrow_y`.
pub data Layout { camera: Camera, arrow_y: F64, next: Label?, from: Label? }

// The stretch starts with all the room, and gives way at the top or the foot until both lines fit.
pub fn layout_of(tracing: Tracing, stretch: Stretch, area: Frame, mark_size: F64) -> Layout {
  // Both lines are kept, with their words.
  claim result.next?.text == next_line(tracing, stretch.end)?.text
  claim result.from?.text == from_line(tracing, stretch.first)?.text

  framed = Framing(arcs_of(tracing, stretch))
  start = Point.at(tracing.joint(stretch.first))
  (next, from) = (next_line(tracing, stretch.end), from_line(tracing, stretch.first))
  var top = area.top, foot = area.bottom()
  loop {
    room = room_for_stretch(Frame { ..area, top, height: foot - top })
    var camera = framed.camera_in(room)
    slide = from.map(line => slide_past(line, camera.show(start).x, area)) else 0.0
    if slide.abs() <= framed.play_in(room) { camera.center.x += slide }

    arrow = Point(camera.show(start).x, F64(foot - 16))
    ink = frames_round_stretch(tracing, stretch, camera, mark_size)
      + [Frame.around(arrow, arrow_clearance)]
    above = next.map(line => at_clear_side(line, area, area.top, ink))
    below = from.map(line => at_clear_side(line, area, area.bottom() - line.frame.height, ink))
    if below is some(line) and not is_clear(line.frame, ink) {
      foot -= notch
    } else if above is some(line) and not is_clear(line.frame, ink) {
      top += notch
    } else {
      return Layout { camera, arrow_y: arrow.y, next: above, from: below }
    }
  }
}

// Leaves room at the sides for labels, and underneath for the arrow that shows the way in.
fn room_for_stretch(area: Frame) -> Frame {
  Frame {
    left: area.left + 70,
    top: area.top + 24,
    width: area.width - 140,
    height: area.height - 76,
  }
}

// How far to the right the arrow has to go, for a line to stand beside it and take no height.
fn slide_past(line: Label, arrow_x: F64, area: Frame) -> F64 {
  needed = F64(line.frame.width + 1) + arrow_clearance.x
  if arrow_x >= area.middle().x { return max(F64(area.left) + needed - arrow_x, 0.0) }
  min(F64(area.right()) - needed - arrow_x, 0.0)
}

fn frames_round_stretch(
  tracing: Tracing,
  stretch: Stretch,
  camera: Camera,
  mark_size: F64,
) -> List<Frame> {
  var frames = List<Frame>()
  for index in stretch.first..stretch.end {
    frames.append(frames_round_stroke(tracing, index, camera, mark_size, clearance))
  }

  frames
}

// A line only goes on the right if there's something in its way on the left.
fn at_clear_side(line: Label, area: Frame, top: Int, ink: [Frame]) -> Label {
  left = Frame { ..line.frame, left: area.left, top }
  right = Frame { ..left, left: area.right() - left.width }
  Label { ..line, frame: if is_clear(left, ink) { left } else { right } }
}

fn is_clear(frame: Frame, ink: [Frame]) -> Bool { not ink.any(part => part.overlaps(frame)) }
