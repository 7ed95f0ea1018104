// Takes the rink onto a screen or a card. A camera turns, scales and slides, but can't reflect, so
// a lobe curves the same way wherever it's drawn.
import ./arc { Arc }
import ./point { Point }

// `center` is where center ice lands.
pub data Camera { angle: F64 = 0.0, scale: F64, center: Point }

pub fn Camera.show(self, point: Point) -> Point {
  point.rotated(@angle).times(@scale).plus(@center)
}

// The point on the rink that's shown here.
pub fn Camera.locate(self, shown: Point) -> Point {
  shown.minus(@center).times(1.0 / @scale).rotated(-@angle)
}

pub fn Camera.show_arc(self, arc: Arc) -> Arc {
  Arc { ..arc, from: @show(arc.from), to: @show(arc.to) }
}

// The camera as an SVG transform. Lettering is never drawn under one, so that it stays upright.
pub fn Camera.svg(self) -> Text {
  "translate({@center.svg()}) rotate({@angle.to_fixed(2)}) scale({@scale.to_fixed(4)})"
}
