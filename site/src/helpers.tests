import random
import ./arc { arc_of }
import ./boards { spot_near }
import ./camera { Camera }
import ./edges { Curve, Direction, Edge, Foot }
import ./faces { phrase_panel }
import ./figure { Stage }
import ./labels { Frame }
import ./panel { Panel }
import ./phrases { panel_stretches }
import ./point { Point }
import ./rink { Across, Along, Spot }
import ./sequence { Sequence }
import ./tracing { Counts, Lobe, Sweep, Tracing }
import ./turns { Turn }
import ./words { Words }

// The edge that has a label such as "LFO".
pub fn edge_of(code: Str) -> Edge {
  foot: Foot = if code[0] == 'L' { :left } else { :right }
  direction: Direction = if code[1] == 'F' { :forward } else { :backward }
  Edge { foot, direction, curve: curve_of(code) }
}

// This is written out by hand, so that tests don't share a mistake with the page.
pub fn curve_of(code: Str) -> Curve {
  match code {
    "LFO" | "RFI" | "LBI" | "RBO" => :counterclockwise
    "RFO" | "LFI" | "RBI" | "LBO" => :clockwise
    else => panic("{code} isn't an edge")
  }
}

// The numbers in an SVG path, without its commands.
pub fn numbers_in(path: Str) -> List<F64> {
  path.words().list().filter_map(word => word.to_float())
}

// Lobes of five meters each, from left to right down the middle of the rink.
pub fn straight(steps: [(Turn, Str)]) -> Tracing {
  lobes = List.filled_by(steps.size, i => Lobe {
    turn: steps[i].0,
    edge: edge_of(steps[i].1),
    end: Spot { x: -200 + 50 * i, y: 0 },
    sweep: 90,
  })

  Tracing.of(Spot { x: -250, y: 0 }, lobes) else panic("these lobes are long enough")
}

// Any number of steps, in rows that run to and fro. Only the first is long enough to split.
pub fn lengthy(steps: Int) -> Tracing {
  lobes = List.filled_by(steps, i => Lobe {
    turn: :step,
    edge: edge_of(if i % 2 == 0 { "LFO" } else { "RFO" }),
    end: spot_in_rows(i + 1),
    sweep: 60,
  })

  Tracing.of(spot_in_rows(0), lobes) else panic("these lobes are long enough")
}

fn spot_in_rows(joint: Int) -> Spot {
  (row, along) = (joint / 21, joint % 21 * 25 - 250)
  Spot {
    x: if row % 2 == 0 { along } else { -along },
    y: if joint == 0 { -60 } else { 22 * row - 100 },
  }
}

// Chains generated lobes together, leaving out those that the page would refuse as too short.
pub fn chained(start: Spot, lobes: [Lobe]) -> Tracing {
  var drawn = Tracing(start)
  for lobe in lobes { drawn = drawn.with_added(lobe) else continue }
  drawn
}

// A tracing such as a coach would draw. Each lobe flows on from the last, and is 3 to 9 m across.
pub fn flowing(seed: Int, steps: Int) -> Tracing {
  var rng = random.new(seed)
  var drawn = Tracing(Spot { x: rng.between(-150, 150), y: rng.between(-70, 70) })
  var edge = edge_of("LBO"), heading = 360.0 * rng.float()
  for _ in 0..steps {
    turn = Turn.all[rng.below(Turn.all.size)]
    next = turn.exit(edge, Curve.all[rng.below(2)])
    sweep = rng.between(40, 170)
    veer = F64(if next.curve == :clockwise { sweep } else { -sweep }) / 2.0
    from = Point.at(drawn.joint(drawn.lobes.size))
    lobe = Lobe {
      turn,
      edge: next,
      end: spot_near(from.moved(heading + veer, F64(rng.between(30, 90)))),
      sweep,
      counts: rng.between(1, 4),
      reminder: Words(if rng.chance(0.3) { "left arm up" } else { "" }),
      begins_phrase: rng.chance(0.15),
    }

    drawn = drawn.with_added(lobe) else continue
    (edge, heading) = (next, arc_of(drawn, drawn.lobes.size - 1).heading(1.0))
  }

  drawn
}

// Anywhere on the rink to anywhere else, with a reminder on each step to leave the least room.
pub fn scribbled(seed: Int) -> Tracing {
  var rng = random.new(seed)
  lobes = flowing(seed, 10).lobes.map(lobe => Lobe {
    ..lobe,
    end: Spot { x: rng.between(-260, 260), y: rng.between(-140, 140) },
    sweep: rng.between(30, 240),
    reminder: Words("bend"),
  })

  chained(Spot { x: 0, y: 0 }, lobes)
}

// Five steps that curl round, from a report that "LFO" was printed beside the first lobe.
pub fn hook() -> Tracing {
  chained(Spot { x: -2, y: 54 }, [
    Lobe { ..lobe_to(68, 51, :step, "LBO", 117, 2), reminder: Words("bend") },
    Lobe { ..lobe_to(73, 89, :step, "RBI", 53, 1), reminder: Words("rise") },
    lobe_to(28, 92, :chasse, "LBO", 136, 2),
    lobe_to(-11, 90, :counter, "LFO", 124, 1),
    lobe_to(-75, 69, :rocker, "LBO", 155, 1),
  ])
}

// "Tangle", from a report that "RBI" was printed on top of the third lobe.
pub fn tangle() -> Tracing {
  lobes = [
    lobe_to(230, 8, :rocker, "LFO", 226, 3),
    lobe_to(-259, -16, :mohawk, "LFO", 106, 5),
    lobe_to(32, 56, :step, "RFI", 155, 2),
    lobe_to(-39, 130, :counter, "RBI", 213, 7),
    lobe_to(-168, 34, :rocker, "RBO", 81, 2),
    lobe_to(42, 139, :step, "LFO", 160, 6),
  ]

  reminder = Words("bend the knee")
  chained(Spot { x: -122, y: -31 }, lobes.map(lobe => Lobe { ..lobe, reminder }))
}

fn lobe_to(x: Along, y: Across, turn: Turn, code: Str, sweep: Sweep, counts: Counts) -> Lobe {
  Lobe { turn, edge: edge_of(code), end: Spot { x, y }, sweep, counts }
}

// The third lobe retraces the first, so no label can be nearer to one of them than to the other.
pub fn retraced() -> Tracing {
  chained(Spot { x: 0, y: 0 }, [
    lobe_to(60, 0, :step, "LFO", 180, 2),
    lobe_to(0, 0, :step, "RFI", 180, 2),
    lobe_to(60, 0, :three, "RBO", 180, 2),
  ])
}

// The panels that a tracing's steps are drawn on.
pub fn panels_for(drawn: Tracing) -> List<Panel> {
  sequence = Sequence { tracing: drawn }
  panel_stretches(drawn).map(stretch => phrase_panel(sequence, stretch, 1))
}

// The whole rink, with nothing on it for labels to avoid.
pub const bare_rink = Stage {
  camera: Camera { scale: 2.0, center: Point(600.0, 300.0) },
  area: Frame { left: 0, top: 0, width: 1200, height: 600 },
  size: 24,
}
