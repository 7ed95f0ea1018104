// Lettering. Each label is one upright line of text that's drawn to fill a known frame, so whatever
// is true of the frame is true of the text.
import ./point { Point }

pub data Frame { left: Int, top: Int, width: Size, height: Size }

// The smallest frame that reaches this far each way from its middle.
pub fn Frame.around(middle: Point, reach: Point) -> Frame {
  (left, right) = span_of(middle.x, reach.x.abs())
  (top, bottom) = span_of(middle.y, reach.y.abs())
  Frame { left, top, width: right - left, height: bottom - top }
}

// The smallest frame that has a margin round every one of the points.
pub fn Frame.spanning(points: [Point], margin: F64) -> Frame {
  var low = points[0], high = low
  for point in points {
    low = Point(min(low.x, point.x), min(low.y, point.y))
    high = Point(max(high.x, point.x), max(high.y, point.y))
  }

  Frame.around(low.plus(high).times(0.5), high.minus(low).times(0.5).plus(Point(margin, margin)))
}

fn span_of(middle: F64, reach: F64) -> (Int, Int) {
  ((middle - reach).floor().to_int_clamped(), (middle + reach).ceil().to_int_clamped())
}

pub fn Frame.right(self) -> Int { @left + @width }

pub fn Frame.bottom(self) -> Int { @top + @height }

pub fn Frame.middle(self) -> Point {
  Point(F64(@left) + F64(@width) / 2.0, F64(@top) + F64(@height) / 2.0)
}

pub fn Frame.contains(self, other: Frame) -> Bool {
  @left <= other.left
    and other.right() <= @right()
    and @top <= other.top
    and other.bottom() <= @bottom()
}

pub fn Frame.overlaps(self, other: Frame) -> Bool {
  @left < other.right()
    and other.left < @right()
    and @top < other.bottom()
    and other.top < @bottom()
}

pub fn Frame.covers(self, point: Point) -> Bool {
  F64(@left) <= point.x <= F64(@right()) and F64(@top) <= point.y <= F64(@bottom())
}

pub fn Frame.nearest_to(self, point: Point) -> Point {
  Point(point.x.clamp(F64(@left), F64(@right())), point.y.clamp(F64(@top), F64(@bottom())))
}

// Slides the frame into an area, and squeezes it if it's too large.
pub fn Frame.fitted_in(self, area: Frame) -> Frame {
  claim area.contains(result)
  claim if area.contains(self) { result == self }

  width = min(@width, area.width)
  height = min(@height, area.height)
  Frame {
    left: @left.clamp(area.left, area.right() - width),
    top: @top.clamp(area.top, area.bottom() - height),
    width,
    height,
  }
}

// A thin line from a label to what it names, for a label that had to stand nearer something else.
pub data Leader { role: Role, from: Point, to: Point }

pub type Role =
  | left_edge
  | right_edge
  | turn
  | broken_turn
  | seam
  | broken_seam
  | note
  | heading
  | plain

// The text is bold up to the byte at `bold_end`, whatever its role.
pub data Label { role: Role, text: Text, frame: Frame, bold_end: Size = 0 }

// `size` is the height of the line. The type is monospaced, with letters half as wide as that.
pub fn Label.new(role: Role, text: Str, size: Size, left: Int = 0, top: Int = 0) -> Label {
  Label { role, text, frame: Frame { left, top, width: cells_of(text) * size / 2, height: size } }
}

pub fn Label.fitted_in(self, area: Frame) -> Label {
  Label { ..self, frame: @frame.fitted_in(area) }
}

pub fn Label.centered_on(self, middle: Point) -> Label {
  left = middle.x.round().to_int_clamped() - @frame.width / 2
  top = middle.y.round().to_int_clamped() - @frame.height / 2
  Label { ..self, frame: Frame { ..@frame, left, top } }
}

// East Asian letters and emoji are twice as wide as the rest.
fn cells_of(text: Str) -> Size {
  var cells = 0
  for char in text.chars {
    cells += if char >= '⺀' { 2 } else { 1 }
  }

  cells
}

pub fn any_overlap(labels: [Label]) -> Bool { first_overlap(labels) is not none }

// The index of the first label that lies over an earlier one.
pub fn first_overlap(labels: [Label]) -> Int? {
  for i, label in labels {
    if labels[..i].any(other => other.frame.overlaps(label.frame)) { return i }
  }

  none
}
