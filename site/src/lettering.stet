// Finds room for labels beside a tracing, clear of its lines and of each other.
import ./labels { Frame, Label }
import ./point { Point }

const word_gap = 16

// A place that a label could go: from `anchor`, it stretches away toward `angle`.
pub data Berth { anchor: Point, angle: F64 }

pub type Lettering { area: Frame, ink: List<Point>, pub readonly placed: List<Label> = [] }

// `ink` has points along the lines that labels should stay off.
pub fn Lettering.new(area: Frame, take ink: List<Point>) -> Lettering { Lettering { area, ink } }

// Stacks the lines in the first berth that's clear, or else in the one that hides least. Returns
// the frame round them all.
pub fn Lettering.place(edit self, lines: [Label], berths: [Berth]) -> Frame {
  width = lines.map(line => line.frame.width).max() else 0
  block = @best_frame(berths, width, lines.sum(line => line.frame.height))
  var top = block.top
  for line in lines {
    left = block.left + (width - line.frame.width) / 2
    @placed.push(Label { ..line, frame: Frame { ..line.frame, left, top } })
    top += line.frame.height
  }

  block
}

fn Lettering.best_frame(self, berths: [Berth], width: Size, height: Size) -> Frame {
  frames = berths.map(berth => berth.frame(width, height).fitted_in(@area))
  if frames.first_where(frame => @cost(frame) == 0) is some(clear) { return clear }
  frames.min_by(frame => @cost(frame)) else panic("a label needs at least one berth")
}

// It's far worse to cover another label than to touch a line. Two labels that are side by side
// also need a gap, or they're read as one.
fn Lettering.cost(self, frame: Frame) -> Int {
  spaced = Frame { ..frame, left: frame.left - word_gap, width: frame.width + 2 * word_gap }
  crowded = @placed.count(label => label.frame.overlaps(spaced))
  touched = @ink.count(point => frame.covers(point))
  touched + crowded + 1000 * @placed.count(label => label.frame.overlaps(frame))
}

fn Berth.frame(self, width: Size, height: Size) -> Frame {
  half = Point(F64(width), F64(height)).times(0.5)
  away = Point.toward(@angle)
  corner = @anchor.moved(@angle, away.x.abs() * half.x + away.y.abs() * half.y).minus(half)
  Frame { left: corner.x.to_int_clamped(), top: corner.y.to_int_clamped(), width, height }
}

// Points that cover a disc, to keep labels off something that's drawn there.
pub fn blot(middle: Point, radius: F64) -> List<Point> {
  List.filled_by(8, i => middle.moved(45.0 * F64(i), radius)) + [middle]
}
