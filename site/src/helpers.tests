import ./edges { Curve, Direction, Edge, Foot }

// The edge that has a label such as "LFO".
pub fn edge_of(code: Str) -> Edge {
  foot: Foot = if code[0] == 'L' { :left } else { :right }
  direction: Direction = if code[1] == 'F' { :forward } else { :backward }
  Edge { foot, direction, curve: curve_of(code) }
}

// This is written out by hand, so that tests don't share a mistake with the page.
pub fn curve_of(code: Str) -> Curve {
  match code {
    "LFO" | "RFI" | "LBI" | "RBO" => :counterclockwise
    "RFO" | "LFI" | "RBI" | "LBO" => :clockwise
    else => panic("{code} isn't an edge")
  }
}
