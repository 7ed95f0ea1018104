// Reads a drawing as a pupil does, who pairs a label with whatever it stands nearest, unless a line
// leads from it to something else. This shares none of the page's ways of measuring.
import ./arc { Arc }
import ./edges { Curve }
import ./helpers { curve_of, numbers_in }
import ./labels { Frame, Label, Leader }
import ./point { Point }
import ./strokes { Stroke }
import ./tracing { Tracing }

// A lobe is measured here as a chain of short straight lines, which can be out by this much.
const slack = 0.1

// The lobes whose label would be taken for another's, or names an edge that curves the other way.
// She may go by just the lines that are printed, or follow them on through the turns' marks.
pub fn misread_edges(lines: [Stroke], all: [Label], leaders: [Leader] = []) -> List<Int> {
  var misread = List<Int>(), done = 0
  for at, label in all {
    if label.role is not :left_edge | :right_edge { continue }
    own = lines[done]
    done += 1
    middle = middle_of(label.frame)
    is_nearest = is_nearest_to(middle, printed(own), lines.map(printed))
      and is_nearest_to(middle, own.arc, lines.map(line => line.arc))

    // A leader may start from the counts, which are the next label.
    is_led = leaders.any(leader => {
      starts_at(leader, all[at..at + 2]) and gap_between(leader.to, own.arc) <= slack
    })

    if not (is_nearest or is_led) or curve_of(label.text) != bend_of(own.arc) {
      misread.push(own.index)
    }
  }

  expect done == lines.size
  misread
}

fn is_nearest_to(point: Point, own: Arc, all: [Arc]) -> Bool {
  gap = gap_between(point, own)
  all.all(other => gap <= gap_between(point, other) + slack)
}

// The turns whose name is wrong, or would be taken for another joint's. Only a sound step has none,
// apart from the turn into a panel, which the line at its foot names.
pub fn misread_turns(
  drawn: Tracing,
  lines: [Stroke],
  all: [Label],
  leaders: [Leader],
) -> List<Int> {
  broken = drawn.broken_turns()
  joints = lines.flat_map(line => [line.arc.from, line.arc.to])
  named = lines
    .filter(line => line.index > lines[0].index)
    .filter(line => broken.has(line.index) or drawn.lobes[line.index].turn != :step)
  names = all.filter(label => label.role is :turn | :broken_turn)
  expect names.size == named.size

  var misread = List<Int>()
  for at, own in named {
    middle = middle_of(names[at].frame)
    gap = own.arc.from.distance_to(middle)
    is_nearest = joints.all(joint => gap <= joint.distance_to(middle))
    is_led = leaders.any(leader => starts_at(leader, [names[at]]) and leader.to == own.arc.from)
    mark = if broken.has(own.index) { "✗ " } else { "" }
    if not (is_nearest or is_led) or names[at].text != "{mark}{drawn.lobes[own.index].turn.short}" {
      misread.push(own.index)
    }
  }

  misread
}

fn starts_at(leader: Leader, stack: [Label]) -> Bool {
  Point { x, y } = leader.from
  (top, bottom) = (stack[0].frame.top, stack[stack.size - 1].frame.bottom())
  F64(top) <= y <= F64(bottom)
    and stack.any(label => F64(label.frame.left) <= x <= F64(label.frame.right()))
}

pub fn middle_of(frame: Frame) -> Point {
  Point(F64(frame.left + frame.right()), F64(frame.top + frame.bottom())).times(0.5)
}

// Since y runs down, a line that keeps veering to its right has a positive cross product.
fn bend_of(line: Arc) -> Curve {
  (first, second) = (line.point(0.5).minus(line.from), line.to.minus(line.point(0.5)))
  if first.x * second.y > first.y * second.x { :clockwise } else { :counterclockwise }
}

// The part of a lobe that's printed, which is read from its SVG path.
pub fn printed(line: Stroke) -> Arc {
  [from_x, from_y, radius, _, _, large_flag, clockwise_flag, to_x, to_y] =
    numbers_in(line.line.svg()) else panic("it isn't one arc")
  (from, to) = (Point(from_x, from_y), Point(to_x, to_y))
  short_way = 2.0 * min(from.distance_to(to) / (2.0 * radius), 1.0).asin().to_degrees()
  Arc {
    from,
    to,
    curve: if clockwise_flag == 1.0 { :clockwise } else { :counterclockwise },
    sweep: if large_flag == 1.0 { 360.0 - short_way } else { short_way },
  }
}

pub fn gap_between(point: Point, line: Arc) -> F64 {
  chain = line.points(200)
  var least = point.distance_to(line.from)
  for i in 1..chain.size {
    (link, offset) = (chain[i].minus(chain[i - 1]), point.minus(chain[i - 1]))
    along = (link.x * offset.x + link.y * offset.y) / (link.x * link.x + link.y * link.y)
    least = min(least, offset.distance_to(link.times(along.clamp(0.0, 1.0))))
  }

  least
}

// Points all along a stroke, with its arrow and its turn's mark as their SVG paths draw them.
pub fn ink_of(line: Stroke) -> List<Point> {
  line.arc.points(100) + points_along(line.arrow) + points_along(line.mark)
}

// Straight lines and SVG's curves are all found by blending their points, two at a time.
fn points_along(path: Str) -> List<Point> {
  var found = List<Point>(), controls = List<Point>(), numbers = List<F64>()
  for word in "{path} end".words() {
    if word.to_float() is some(number) {
      numbers.push(number)
      continue
    }

    controls += numbers.chunks(2).map(pair => Point(pair[0], pair[1]))
    numbers.clear()
    last = controls.last() else continue
    found += List.filled_by(21, i => blended(controls, F64(i) / 20.0))
    controls = if word == "M" { [] } else { [last] }
  }

  found
}

fn blended(points: [Point], part: F64) -> Point {
  if points.size == 1 { return points[0] }
  blended(points[..points.size - 1], part)
    .times(1.0 - part)
    .plus(blended(points[1..], part).times(part))
}
