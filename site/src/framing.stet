// Turns and scales a stretch to fill its panel, with the skater coming in from the bottom.
import ./arc { Arc }
import ./camera { Camera }
import ./labels { Frame }
import ./point { Point, normal_angle }

const up = -90.0

// The skater always sets off within this many degrees of straight up the panel.
const most_tilt = 85

data Extent { low: Point, high: Point }

// How a stretch is turned, and how far it then reaches.
pub type Framing { angle: F64, extent: Extent }

pub fn Framing.new(arcs: [Arc]) -> Framing {
  require not arcs.is_empty()

  points = arcs.flat_map(arc => arc.points(16))
  angle = best_angle(points, arcs[0].heading(0.0))
  Framing { angle, extent: extent_of(points, angle) }
}

pub fn Framing.camera_in(self, area: Frame) -> Camera {
  Extent { low, high } = @extent
  scale = min(F64(area.width) / (high.x - low.x), F64(area.height) / (high.y - low.y))
  foot_of_area = Point(F64(area.left + area.width / 2), F64(area.bottom()))
  foot_of_stretch = Point((low.x + high.x) / 2.0, high.y).times(scale)
  Camera { angle: @angle, scale, center: foot_of_area.minus(foot_of_stretch) }
}

// How far the stretch could slide to either side, and still be in the area.
pub fn Framing.play_in(self, area: Frame) -> F64 {
  (F64(area.width) - (@extent.high.x - @extent.low.x) * @camera_in(area).scale) / 2.0
}

fn best_angle(points: [Point], heading: F64) -> F64 {
  var angles = List<F64>()
  for tilt in -most_tilt..=most_tilt by 5 { angles.push(up - heading + F64(tilt)) }
  angles.min_by(angle => (dip(points, angle), lean(points, angle))) else up - heading
}

// How far the stretch goes below its entry. One that curls round behind its entry has to dip.
fn dip(points: [Point], angle: F64) -> Int {
  (extent_of(points, angle).high.y - points[0].rotated(angle).y).round().to_int_clamped()
}

// How many degrees the middle of the stretch is from straight above its entry.
fn lean(points: [Point], angle: F64) -> Int {
  var total = Point(0.0, 0.0)
  for point in points { total = total.plus(point) }
  middle = total.times(1.0 / F64(points.size))
  normal_angle(points[0].angle_to(middle) + angle - up).abs().to_int_clamped()
}

fn extent_of(points: [Point], angle: F64) -> Extent {
  var low = points[0].rotated(angle), high = low
  for point in points {
    turned = point.rotated(angle)
    low = Point(min(low.x, turned.x), min(low.y, turned.y))
    high = Point(max(high.x, turned.x), max(high.y, turned.y))
  }

  Extent { low, high }
}
