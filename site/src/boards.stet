// The shape of the boards: which points are on the ice, and how to get back onto it.
import ./point { Point }
import ./rink { Spot, corner_radius, half_length, half_width }

// The ice is everything within a corner's radius of a rectangle in its middle. This gives the
// nearest point of that rectangle.
fn core_near(point: Point) -> Point {
  (along, across) = (F64(half_length - corner_radius), F64(half_width - corner_radius))
  Point(point.x.clamp(-along, along), point.y.clamp(-across, across))
}

// How far a point is past the boards, which is negative if it's inside them.
pub fn beyond_boards(point: Point) -> F64 {
  core_near(point).distance_to(point) - F64(corner_radius)
}

pub fn is_on_ice(point: Point) -> Bool { beyond_boards(point) <= 0.0 }

// The nearest spot that's a little way in from the boards.
pub fn spot_near(point: Point) -> Spot {
  core = core_near(point)
  kept = core.moved(core.angle_to(point), min(core.distance_to(point), F64(corner_radius - 3)))
  Spot {
    x: kept.x.round().to_int_clamped(-half_length, half_length),
    y: kept.y.round().to_int_clamped(-half_width, half_width),
  }
}
