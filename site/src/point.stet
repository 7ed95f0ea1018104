// Points and vectors for drawing. Since y runs down, a larger angle is further clockwise.
import ./rink { Spot }

pub data Point { x: F64, y: F64 }

pub fn Point.new(x: F64, y: F64) -> Point { Point { x, y } }

pub fn Point.at(spot: Spot) -> Point { Point(F64(spot.x), F64(spot.y)) }

// A vector of length 1. Angles are in degrees, clockwise from the right.
pub fn Point.toward(angle: F64) -> Point {
  Point(angle.to_radians().cos(), angle.to_radians().sin())
}

pub fn Point.plus(self, other: Point) -> Point { Point(@x + other.x, @y + other.y) }

pub fn Point.minus(self, other: Point) -> Point { Point(@x - other.x, @y - other.y) }

pub fn Point.times(self, factor: F64) -> Point { Point(@x * factor, @y * factor) }

pub fn Point.rounded(self) -> Point { Point(@x.round(), @y.round()) }

pub fn Point.moved(self, angle: F64, distance: F64) -> Point {
  @plus(Point.toward(angle).times(distance))
}

pub fn Point.rotated(self, angle: F64) -> Point {
  unit = Point.toward(angle)
  Point(@x * unit.x - @y * unit.y, @x * unit.y + @y * unit.x)
}

pub fn Point.distance_to(self, other: Point) -> F64 { (other.x - @x).hypot(other.y - @y) }

pub fn Point.angle_to(self, other: Point) -> F64 { (other.y - @y).atan2(other.x - @x).to_degrees() }

// The point as it's written in an SVG path.
pub fn Point.svg(self) -> Text { "{@x.to_fixed(2)} {@y.to_fixed(2)}" }

// The same angle, between -180 and 180.
pub fn normal_angle(angle: F64) -> F64 { (angle + 180.0).floor_mod(360.0) - 180.0 }
