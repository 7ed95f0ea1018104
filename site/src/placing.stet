// Moves, turns and resizes a whole tracing.
import ./arc { Arc, arc_of }
import ./fitting { Misfit, fitted }
import ./point { Point }
import ./tracing { Lobe, Tracing }

// Turning and resizing are about the start. A turn is clockwise.
pub type Placing = move(offset: Point) | turn(degrees: F64) | resize(factor: F64)

pub fn Placing.does_nothing(self) -> Bool {
  match self {
    :move(offset) => offset == Point(0.0, 0.0)
    :turn(degrees) => degrees.floor_mod(360.0) == 0.0
    :resize(factor) => factor == 1.0
  }
}

// A tracing, with the places that its joints were rounded from. The next placing works from those,
// so that small adjustments don't wear the shape away.
pub type Pattern { pub readonly tracing: Tracing, exact: List<Point> }
  claim @exact.size == @tracing.lobes.size + 1

pub fn Pattern.new(tracing: Tracing) -> Pattern {
  claim result.tracing == tracing

  Pattern {
    tracing,
    exact: List.filled_by(tracing.lobes.size + 1, i => Point.at(tracing.joint(i))),
  }
}

// Where each joint would go, whether or not it fits.
fn Pattern.joints_after(self, placing: Placing) -> List<Point> {
  start = @exact[0]
  @exact.map(joint => match placing {
    :move(offset) => joint.plus(offset)
    :turn(degrees) => start.plus(joint.minus(start).rotated(degrees))
    :resize(factor) => start.plus(joint.minus(start).times(factor))
  })
}

pub fn Pattern.arcs_after(self, placing: Placing) -> List<Arc> {
  joints = @joints_after(placing)
  List.filled_by(joints.size - 1, i => Arc {
    ..arc_of(@tracing, i),
    from: joints[i],
    to: joints[i + 1],
  })
}

pub fn Pattern.placed(self, placing: Placing) -> Pattern {
  // Nothing changes but where the joints are.
  claim if succeeds {
    now = result.tracing.lobes
    now.size == @tracing.lobes.size
      and every i, was in @tracing.lobes { now[i] == Lobe { ..was, end: now[i].end } }
  }

  exact = @joints_after(placing)
  joints = fitted(exact)
  lobes = List.filled_by(@tracing.lobes.size, i => Lobe { ..@tracing.lobes[i], end: joints[i + 1] })
  tracing = Tracing.of(joints[0], lobes) else panic("fitted joints are far enough apart")
  Pattern { tracing, exact }
}

pub fn refusal_for(misfit: Misfit) -> Text {
  "Nothing was changed. At step {misfit.index + 1}, that would {misfit.fault.outcome}."
}
