// Finds room for labels beside a tracing, clear of its lines and of each other.
import ./labels { Frame, Label, Leader }
import ./point { Point }

const word_gap = 16

// A place that a label could go. It stretches away from `subject` toward `angle`, after a gap.
// `cost` is on the scale of `Lettering.cost`.
pub data Berth { subject: Point, angle: F64, gap: F64, cost: Int = 0 }

data Choice { berth: Berth, block: Frame, standing: Standing }

// A reader takes a label to name whatever it's nearest. So a label is `clear` if that's plainly its
// own lobe or joint, and `astray` if it's another. The costs are on the scale of `Lettering.cost`.
pub table Standing | cost: Int {
  clear            | 0
  doubtful         | 2
  astray           | 100
}

// Takes a label's distance from what it names, and from the nearest other thing of that kind. It
// has to be nearer by more than `margin`.
pub fn Standing.new(own: F64, other: F64?, margin: F64 = 0.0) -> Standing {
  rival = other else return :clear
  if rival <= own + margin { :astray } else if rival < own * 1.3 { :doubtful } else { :clear }
}

pub type Lettering {
  area: Frame,
  ink: List<Point>,
  solids: List<Frame>,
  reserved: List<Frame>,
  pub readonly placed: List<Label> = [],
  // There's one of these for each label that had to be left astray.
  pub readonly leaders: List<Leader> = [],
}

// `ink` has points along the lines that labels should stay off, and `solids` has the black
// shapes that would hide them. `reserved` has other lettering, at the area's top or foot.
pub fn Lettering.new(
  area: Frame,
  take ink: List<Point>,
  take solids: List<Frame> = [],
  reserved: [Frame] = [],
) -> Lettering {
  Lettering { area, ink, solids, reserved: reserved.map(spaced) }
}

// Stacks the lines in the first berth that's clear, or else in the one that does least harm, and
// returns the frame round them all. `standing_at` judges where the first line's middle would be.
pub fn Lettering.place(
  edit self,
  lines: [Label],
  berths: [Berth],
  standing_at: fn(Point) -> Standing,
) -> Frame {
  var choice = @choose(lines, berths, standing_at)

  // If every berth is hidden, as beside a lobe that runs over the judges' table, it looks further
  // out.
  for gap in 20..=400 by 20 {
    if not @solids.any(solid => solid.overlaps(choice.block)) { break }
    choice = @choose(lines, ring_round(choice.berth.subject, F64(gap)), standing_at)
  }

  Choice { berth, block, standing } = choice
  if standing == :astray {
    to = berth.subject
    @leaders.push(Leader { role: lines[0].role, from: block.nearest_to(to), to })
  }

  var top = block.top
  for line in lines {
    left = block.left + (block.width - line.frame.width) / 2
    @placed.push(Label { ..line, frame: Frame { ..line.frame, left, top } })
    top += line.frame.height
  }

  block
}

// A berth is judged by where its frame ends up, since the area's edge can push that a long way.
fn Lettering.choose(
  self,
  lines: [Label],
  berths: [Berth],
  standing_at: fn(Point) -> Standing,
) -> Choice {
  width = lines.map(line => line.frame.width).max() else 0
  height = lines.sum(line => line.frame.height)
  var best: Choice? = none, least = Int.max_value()
  for berth in berths {
    block = @fitted(berth.frame(width, height))
    left = block.left + (block.width - lines[0].frame.width) / 2
    standing = standing_at(Frame { ..lines[0].frame, left, top: block.top }.middle())
    if berth.cost + standing.cost >= least { continue }
    cost = berth.cost + standing.cost + @cost(block)
    if cost < least { (best, least) = (Choice { berth, block, standing }, cost) }
    if cost == 0 { break }
  }

  best else panic("a label needs at least one berth")
}

// What's reserved pushes a frame inward, just as the area's edge does.
fn Lettering.fitted(self, wanted: Frame) -> Frame {
  var frame = wanted.fitted_in(@area)
  for taken in @reserved {
    if not taken.overlaps(frame) { continue }
    frame.top = if taken.middle().y < @area.middle().y {
      taken.bottom()
    } else {
      taken.top - frame.height
    }
  }

  frame
}

// It's far worse to cover another label than to touch a line, and worse still to be hidden. Two
// labels that are side by side also need a gap, or they're read as one.
fn Lettering.cost(self, frame: Frame) -> Int {
  wider = spaced(frame)
  crowded = @placed.count(label => label.frame.overlaps(wider))
  touched = @ink.count(point => frame.covers(point))
  covered = @placed.count(label => label.frame.overlaps(frame))
  hidden = @solids.count(solid => solid.overlaps(frame))
  touched + crowded + 1000 * covered + 100_000 * hidden
}

fn spaced(frame: Frame) -> Frame {
  Frame { ..frame, left: frame.left - word_gap, width: frame.width + 2 * word_gap }
}

// These are a last resort, and only better than covering another label.
pub fn ring_round(subject: Point, gap: F64) -> List<Berth> {
  List.filled_by(12, i => Berth { subject, angle: 30.0 * F64(i), gap, cost: 500 })
}

fn Berth.frame(self, width: Size, height: Size) -> Frame {
  half = Point(F64(width), F64(height)).times(0.5)
  away = Point.toward(@angle)
  corner = @subject.moved(@angle, @gap + away.x.abs() * half.x + away.y.abs() * half.y).minus(half)
  Frame { left: corner.x.to_int_clamped(), top: corner.y.to_int_clamped(), width, height }
}

// Points that cover a disc, to keep labels off something that's drawn there.
pub fn blot(middle: Point, radius: F64) -> List<Point> {
  List.filled_by(8, i => middle.moved(45.0 * F64(i), radius)) + [middle]
}
