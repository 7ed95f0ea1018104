// The shape of a lobe, which is part of a circle.
import ./edges { Curve }
import ./phrases { Stretch }
import ./point { Point, normal_angle }
import ./tracing { Tracing }

pub data Arc { from: Point, to: Point, curve: Curve, sweep: F64 }

pub fn arc_of(tracing: Tracing, index: Int) -> Arc {
  lobe = tracing.lobes[index]
  Arc {
    from: Point.at(tracing.joint(index)),
    to: Point.at(lobe.end),
    curve: lobe.edge.curve,
    sweep: F64(lobe.sweep),
  }
}

pub fn arcs_of(tracing: Tracing, stretch: Stretch) -> List<Arc> {
  List.filled_by(stretch.size(), i => arc_of(tracing, stretch.first + i))
}

fn Arc.spin(self) -> F64 {
  if @curve == :clockwise { 1.0 } else { -1.0 }
}

fn Arc.radius(self) -> F64 { @from.distance_to(@to) / chord_of(@sweep) }

// The straight distance across this many degrees of a circle of radius 1.
fn chord_of(sweep: F64) -> F64 { 2.0 * (sweep / 2.0).to_radians().sin() }

pub fn Arc.length(self) -> F64 { @radius() * @sweep.to_radians() }

// Here and below, `part` runs from 0 at the arc's start to 1 at its end.
pub fn Arc.point(self, part: F64) -> Point {
  angle = (@heading(0.0) + @heading(part)) / 2.0
  @from.moved(angle, @radius() * chord_of(@sweep * part))
}

// The way that the skater is traveling.
pub fn Arc.heading(self, part: F64) -> F64 { @from.angle_to(@to) + @spin() * @sweep * (part - 0.5) }

// The way to the center of the circle.
pub fn Arc.inward(self, part: F64) -> F64 { @heading(part) + @spin() * 90.0 }

// Evenly spaced points, which include both ends.
pub fn Arc.points(self, gaps: Size) -> List<Point> {
  List.filled_by(gaps + 1, i => @point(F64(i) / F64(gaps)))
}

pub fn Arc.distance_to(self, point: Point) -> F64 {
  center = @from.moved(@inward(0.0), @radius())
  is_alongside = normal_angle(point.angle_to(center) - @inward(0.5)).abs() <= @sweep / 2.0
  if is_alongside { return (center.distance_to(point) - @radius()).abs() }
  min(@from.distance_to(point), @to.distance_to(point))
}

// Takes a length off each end, but always leaves the middle half.
pub fn Arc.trimmed(self, at_start: F64, at_end: F64) -> Arc {
  first = min(at_start / @length(), 0.25)
  last = 1.0 - min(at_end / @length(), 0.25)
  Arc { ..self, from: @point(first), to: @point(last), sweep: @sweep * (last - first) }
}

pub fn Arc.svg(self) -> Text {
  radius = @radius().to_fixed(3)
  large_flag = if @sweep > 180.0 { 1 } else { 0 }
  clockwise_flag = if @curve == :clockwise { 1 } else { 0 }
  "M {@from.svg()} A {radius} {radius} 0 {large_flag} {clockwise_flag} {@to.svg()}"
}
