// A rink of 60 by 30 meters, seen from above. Lengths are in decimeters from center ice. As on a
// screen, x runs to the right and y runs down.

pub const half_length = 300
pub const half_width = 150
pub const corner_radius = 85

pub type Along = Int where -half_length <= it <= half_length
pub type Across = Int where -half_width <= it <= half_width

// Spots are whole numbers, so that mirroring one loses nothing to rounding.
pub data Spot { x: Along, y: Across }

// The mirror stands on the center line. So the ends of the rink change places, and the skater stays
// just as far from the judges.
pub fn Spot.mirrored(self) -> Spot { Spot { x: -@x, y: @y } }

pub fn Spot.squared_distance(self, other: Spot) -> Int {
  (@x - other.x) * (@x - other.x) + (@y - other.y) * (@y - other.y)
}

// The judges sit halfway along one of the long sides. `sign` is the sign of their y.
pub table Judges | sign: F64 {
  top            | -1.0
  bottom         | 1.0
}

// A phone shows the rink on its end, which puts the long sides at the left and right.
pub fn Judges.label(self, is_upright: Bool) -> Str {
  match self {
    :top => if is_upright { "Left side" } else { "Top side" }
    :bottom => if is_upright { "Right side" } else { "Bottom side" }
  }
}
