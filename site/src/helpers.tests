import ./edges { Curve, Direction, Edge, Foot }
import ./rink { Spot }
import ./tracing { Lobe, Tracing }
import ./turns { Turn }

// The edge that has a label such as "LFO".
pub fn edge_of(code: Str) -> Edge {
  foot: Foot = if code[0] == 'L' { :left } else { :right }
  direction: Direction = if code[1] == 'F' { :forward } else { :backward }
  Edge { foot, direction, curve: curve_of(code) }
}

// This is written out by hand, so that tests don't share a mistake with the page.
pub fn curve_of(code: Str) -> Curve {
  match code {
    "LFO" | "RFI" | "LBI" | "RBO" => :counterclockwise
    "RFO" | "LFI" | "RBI" | "LBO" => :clockwise
    else => panic("{code} isn't an edge")
  }
}

// Lobes of five meters each, from left to right down the middle of the rink.
pub fn straight(steps: [(Turn, Str)]) -> Tracing {
  lobes = List.filled_by(steps.size, i => Lobe {
    turn: steps[i].0,
    edge: edge_of(steps[i].1),
    end: Spot { x: -200 + 50 * i, y: 0 },
    sweep: 90,
  })

  Tracing.of(Spot { x: -250, y: 0 }, lobes) else panic("these lobes are long enough")
}

// Chains generated lobes together, leaving out those that the page would refuse as too short.
pub fn chained(start: Spot, lobes: [Lobe]) -> Tracing {
  var drawn = Tracing(start)
  for lobe in lobes { drawn = drawn.with_added(lobe) else continue }
  drawn
}
