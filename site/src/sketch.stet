// What pointing at the rink means: which part is being held, and the tracing that would result.
import ./arc { arc_of }
import ./boards { spot_near }
import ./edges { Curve, Edge }
import ./point { Point, normal_angle }
import ./rink { Spot }
import ./tracing { Lobe, Sweep, Tracing, least_sweep, most_sweep }
import ./turns { Turn }

const usual_sweep = 80
const usual_length = 70.0

// Two joints or lobes that are under this many decimeters apart look like one.
const least_visible = 2.0

pub type Grip = joint(Int) | lobe(Int) | label(Int) | open_ice

// The joints and lobes that a point may be on, with the likeliest first. Joints come before lobes,
// since each lies on a lobe.
pub fn grips_at(tracing: Tracing, point: Point, reach: F64) -> List<Grip> {
  steps = tracing.lobes.size
  to_joints = List.filled_by(steps + 1, i => Point.at(tracing.joint(i)).distance_to(point))
  to_lobes = List.filled_by(steps, i => arc_of(tracing, i).distance_to(point))
  nearest(to_joints, reach).map(i => Grip.joint(i))
    + nearest(to_lobes, reach).map(i => Grip.lobe(i))
}

// The indexes of those within reach that look nearest, from the very nearest on. Of two that are
// just as near, the later comes first.
fn nearest(distances: [F64], reach: F64) -> List<Int> {
  least = distances.min() else return []
  var found = List<Int>()
  for index, distance in reverse distances {
    if distance <= reach and distance < least + least_visible { found.push(index) }
  }

  found.sort_with((a, b) => distances[a] < distances[b])
  found
}

// The tracing once a grip is let go at `point`, or none if that change is refused.
pub fn pulled(tracing: Tracing, grip: Grip, point: Point, turn: Turn) -> Tracing? {
  match grip {
    :joint(index) => tracing.with_joint(index, spot_near(point))
    :lobe(index) => tracing.with_lobe(index, bent_through(tracing, index, point))
    :label(_) => tracing
    :open_ice => tracing.with_added(next_lobe(tracing, turn, spot_near(point)))
  }
}

// The new lobe is on the edge that its turn comes out on. It carries on smoothly from the last
// lobe, unless it ends on the side that this edge can't curve toward.
pub fn next_lobe(tracing: Tracing, turn: Turn, end: Spot) -> Lobe {
  last = tracing.lobes.last() else {
    edge = Edge { foot: :left, direction: :forward, curve: :counterclockwise }
    return Lobe { turn: :step, edge, end, sweep: usual_sweep }
  }

  entry = arc_of(tracing, tracing.lobes.size - 1)
  (curve, sweep) = bend_of(entry.to.angle_to(Point.at(end)) - entry.heading(1.0))
  edge = turn.exit(last.edge, curve)
  Lobe { turn, edge, end, sweep: if edge.curve == curve { sweep } else { usual_sweep } }
}

// A lobe for someone who isn't pointing anywhere. Given the choice, it curves toward center ice.
pub fn lobe_ahead(tracing: Tracing, turn: Turn) -> Lobe {
  from = Point.at(tracing.joint(tracing.lobes.size))
  var angle = from.angle_to(Point(0.0, 0.0))
  if tracing.lobes.last() is some(last) {
    heading = arc_of(tracing, tracing.lobes.size - 1).heading(1.0)
    curve = turn.exit(last.edge, bend_of(angle - heading).0).curve
    angle = heading + F64(if curve == :clockwise { usual_sweep } else { -usual_sweep }) / 2.0
  }

  next_lobe(tracing, turn, spot_near(from.moved(angle, usual_length)))
}

// Cuts a lobe in two, with a step onto the other foot. The halves share its counts.
pub fn split(tracing: Tracing, index: Int) -> Tracing? {
  claim if result is some(made) { made.lobes.size <= 200 }

  // The other steps are kept, and the first half keeps the turn, the edge and all that's written.
  claim if result is some(made) {
    half = made.lobes[index]
    made.lobes[..index] == tracing.lobes[..index]
      and made.lobes[index + 2..] == tracing.lobes[index + 1..]
      and half
        == Lobe { ..tracing.lobes[index], end: half.end, sweep: half.sweep, counts: half.counts }
  }

  if tracing.is_full() { return none }
  whole = tracing.lobes[index]
  sweep = max(whole.sweep / 2, least_sweep)
  middle = spot_near(arc_of(tracing, index).point(0.5))
  first = Lobe { ..whole, end: middle, sweep, counts: whole.counts.ceil_div(2) }
  second = Lobe {
    turn: :step,
    edge: Turn.step.exit(whole.edge, whole.edge.curve),
    end: whole.end,
    sweep,
    counts: max(whole.counts / 2, 1),
  }

  Tracing.of(tracing.start, tracing.lobes[..index] + [first, second] + tracing.lobes[index + 1..])
}

// Pulling a lobe across its own chord reverses its curve, and so changes its edge.
fn bent_through(tracing: Tracing, index: Int, point: Point) -> Lobe {
  spec was = tracing.lobes[index]
  claim result
    == Lobe { ..was, edge: Edge { ..was.edge, curve: result.edge.curve }, sweep: result.sweep }

  (lobe, arc) = (tracing.lobes[index], arc_of(tracing, index))
  (curve, sweep) = bend_of(point.angle_to(arc.to) - arc.from.angle_to(point))
  Lobe { ..lobe, edge: Edge { ..lobe.edge, curve }, sweep }
}

// An arc sweeps twice the angle between its tangent and its chord. It also sweeps twice the angle
// between the two chords that meet at any point on it.
fn bend_of(angle: F64) -> (Curve, Sweep) {
  veer = normal_angle(angle)
  curve: Curve = if veer > 0.0 { :clockwise } else { :counterclockwise }
  (curve, (2.0 * veer.abs()).round().to_int_clamped(least_sweep, most_sweep))
}
