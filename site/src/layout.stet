// Shares the middle of a panel between a phrase and the lines about its seams.
import ./arc { arcs_of }
import ./camera { Camera }
import ./framing { Framing }
import ./labels { Frame, Label }
import ./phrases { Phrase }
import ./seams { next_line }
import ./strokes { cover_of }
import ./tracing { Tracing }

// From the middle of a stroke's ink to a line's frame.
const clearance = 7.0

pub data Layout { camera: Camera, next: Label? }

// The phrase only shrinks if it would touch the line at either side, and then no more than it must.
pub fn layout_of(tracing: Tracing, phrase: Phrase, area: Frame, mark_size: F64) -> Layout {
  framed = Framing(arcs_of(tracing, phrase))
  var room = room_for_phrase(area)
  loop {
    camera = framed.camera_in(room)
    ink = cover_of_phrase(tracing, phrase, camera, mark_size)
    next = next_line(tracing, phrase.end).map(line => at_clearer_side(line, area, area.top, ink))
    drop = next.map(line => depth_in(line.frame, ink)) else 0
    if drop == 0 { return Layout { camera, next } }
    room = Frame { ..room, top: room.top + drop, height: room.height - drop }
  }
}

// Leaves room at the sides for labels, and underneath for the arrow that shows the way in.
fn room_for_phrase(area: Frame) -> Frame {
  Frame {
    left: area.left + 70,
    top: area.top + 24,
    width: area.width - 140,
    height: area.height - 76,
  }
}

fn cover_of_phrase(
  tracing: Tracing,
  phrase: Phrase,
  camera: Camera,
  mark_size: F64,
) -> List<Frame> {
  var frames = List<Frame>()
  for index in phrase.first..phrase.end {
    frames.append(cover_of(tracing, index, camera, mark_size, clearance))
  }

  frames
}

// It's on the left unless the right is better.
fn at_clearer_side(line: Label, area: Frame, top: Int, ink: [Frame]) -> Label {
  left = Frame { ..line.frame, left: area.left, top }
  right = Frame { ..left, left: area.right() - left.width }
  Label { ..line, frame: if depth_in(right, ink) < depth_in(left, ink) { right } else { left } }
}

// How far the ink reaches up into a frame.
fn depth_in(frame: Frame, ink: [Frame]) -> Int {
  ink.filter(part => part.overlaps(frame)).map(part => frame.bottom() - part.top).max() else 0
}
