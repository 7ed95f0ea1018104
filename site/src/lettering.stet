// Finds room for labels beside a tracing, clear of its lines and of each other.
import ./arc { Arc }
import ./labels { Frame, Label, Leader }
import ./point { Point }

const word_gap = 16

// All that can be wrong with where a label stands. It takes the place whose flaws cost the least.
pub table Flaw | cost: Int {
  flawless     | 0
  // This is for each point of ink under it, and each label that it's too close beside.
  touching     | 1
  // It's nearest what it names, but not plainly.
  doubtful     | 2
  // It would be taken to name something else.
  astray       | 100
  // It's in none of its usual berths.
  displaced    | 500
  // It's over another label.
  covering     | 1000
  // It's on something solid black.
  hidden       | 100_000
}

// A place that a label could go. It stretches away from `subject` toward `angle`, after a gap.
pub data Berth { subject: Point, angle: F64, gap: F64, flaw: Flaw = :flawless }

data Choice { berth: Berth, block: Frame, standing: Flaw }

pub type Shape = dot(Point) | line(Arc)

fn Shape.distance_to(self, point: Point) -> F64 {
  match self {
    :dot(at) => at.distance_to(point)
    :line(arc) => arc.distance_to(point)
  }
}

// What a label names, and the others of that kind. A reader takes it to name the nearest. Letters
// aren't quite centered in their frame, so it has to be nearest by more than `least_lead`.
pub data Target { own: Shape, rivals: List<Shape>, least_lead: F64 = 2.0 }

fn Target.standing_at(self, middle: Point) -> Flaw {
  rival = @rivals.map(shape => shape.distance_to(middle)).min() else return :flawless
  own = @own.distance_to(middle)
  if rival <= own + @least_lead { return :astray }
  if rival < own * 1.3 { :doubtful } else { :flawless }
}

pub type Lettering {
  area: Frame,
  ink: List<Point>,
  solids: List<Frame>,
  reserved: List<Frame>,
  pub readonly placed: List<Label> = [],
  // There's one of these for each label that had to be left astray.
  pub readonly leaders: List<Leader> = [],
}

// `ink` has points along the lines that labels should stay off, and `solids` has the black
// shapes that would hide them. `reserved` has other lettering, at the area's top or foot.
pub fn Lettering.new(
  area: Frame,
  take ink: List<Point>,
  take solids: List<Frame> = [],
  reserved: [Frame] = [],
) -> Lettering {
  Lettering { area, ink, solids, reserved: reserved.map(spaced) }
}

// Stacks the lines in the first berth that's clear, or else in the one that does least harm, and
// returns the frame round them all. It's the first line's middle that has to be nearest the target.
pub fn Lettering.place(edit self, lines: [Label], berths: [Berth], target: Target) -> Frame {
  var choice = @choose(lines, berths, target)

  // If every berth is hidden, as beside a lobe that runs over the judges' table, it looks further
  // out.
  for gap in 20..=400 by 20 {
    if not @solids.any(solid => solid.overlaps(choice.block)) { break }
    choice = @choose(lines, ring_round(choice.berth.subject, F64(gap)), target)
  }

  Choice { berth, block, standing } = choice
  if standing == :astray {
    to = berth.subject
    @leaders.push(Leader { role: lines[0].role, from: block.nearest_to(to), to })
  }

  var top = block.top
  for line in lines {
    left = block.left + (block.width - line.frame.width) / 2
    @placed.push(Label { ..line, frame: Frame { ..line.frame, left, top } })
    top += line.frame.height
  }

  block
}

// A berth is judged by where its frame ends up, since the area's edge can push that a long way.
fn Lettering.choose(self, lines: [Label], berths: [Berth], target: Target) -> Choice {
  width = lines.map(line => line.frame.width).max() else 0
  height = lines.sum(line => line.frame.height)
  var best: Choice? = none, least = Int.max_value()
  for berth in berths {
    block = @fitted(berth.frame(width, height))
    left = block.left + (block.width - lines[0].frame.width) / 2
    standing = target.standing_at(Frame { ..lines[0].frame, left, top: block.top }.middle())
    if berth.flaw.cost + standing.cost >= least { continue }
    cost = berth.flaw.cost + standing.cost + @cost(block)
    if cost < least { (best, least) = (Choice { berth, block, standing }, cost) }
    if cost == 0 { break }
  }

  best else panic("a label needs at least one berth")
}

// What's reserved pushes a frame inward, just as the area's edge does.
fn Lettering.fitted(self, wanted: Frame) -> Frame {
  var frame = wanted.fitted_in(@area)
  for taken in @reserved {
    if not taken.overlaps(frame) { continue }
    frame.top = if taken.middle().y < @area.middle().y {
      taken.bottom()
    } else {
      taken.top - frame.height
    }
  }

  frame
}

// Two labels that are side by side need a gap, or they're read as one.
fn Lettering.cost(self, frame: Frame) -> Int {
  wider = spaced(frame)
  crowded = @placed.count(label => label.frame.overlaps(wider))
  touched = @ink.count(point => frame.covers(point))
  covered = @placed.count(label => label.frame.overlaps(frame))
  hidden = @solids.count(solid => solid.overlaps(frame))
  Flaw.touching.cost * (touched + crowded)
    + Flaw.covering.cost * covered
    + Flaw.hidden.cost * hidden
}

fn spaced(frame: Frame) -> Frame {
  Frame { ..frame, left: frame.left - word_gap, width: frame.width + 2 * word_gap }
}

// These are a last resort, and only better than covering another label.
pub fn ring_round(subject: Point, gap: F64) -> List<Berth> {
  List.filled_by(12, i => Berth { subject, angle: 30.0 * F64(i), gap, flaw: :displaced })
}

fn Berth.frame(self, width: Size, height: Size) -> Frame {
  half = Point(F64(width), F64(height)).times(0.5)
  away = Point.toward(@angle)
  corner = @subject.moved(@angle, @gap + away.x.abs() * half.x + away.y.abs() * half.y).minus(half)
  Frame { left: corner.x.to_int_clamped(), top: corner.y.to_int_clamped(), width, height }
}

// Points that cover a disc, to keep labels off something that's drawn there.
pub fn blot(middle: Point, radius: F64) -> List<Point> {
  List.filled_by(8, i => middle.moved(45.0 * F64(i), radius)) + [middle]
}
