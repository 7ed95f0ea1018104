// One panel of the strip. Lengths on paper are in tenths of a millimeter.
import ./camera { Camera }
import ./labels { Frame, Label, Leader }
import ./point { Point }
import ./rink { Judges }
import ./strokes { Stroke }

pub const panel_width = 500
pub const panel_height = 700

// All lettering stays in here, away from the folds and the scissors.
pub const safe_area = Frame {
  left: 25,
  top: 25,
  width: panel_width - 50,
  height: panel_height - 50,
}

// A small rink. `whole`, `part` and `dashed` are SVG paths, of which the first is faint and the
// others are bold. `entries` are where stretches begin.
pub data Inset {
  camera: Camera,
  judges: Judges,
  whole: Text = "",
  part: Text,
  dashed: Text = "",
  entries: List<Point>,
}

// This sits just behind the judges' table.
pub fn Inset.judges_label(self, text: Str) -> Label {
  distance = 195.0 + 15.0 / @camera.scale
  Label(:heading, text, 28).centered_on(@camera.show(Point(0.0, @judges.sign * distance)))
}

// Everything on a panel but its lettering. `rules` has the y of each line that's ruled across it,
// and `way_in` is a line from the bottom of the drawing up to where the stretch begins.
pub data Art {
  rules: List<Int> = [],
  strokes: List<Stroke> = [],
  leaders: List<Leader> = [],
  inset: Inset? = none,
  way_in: (Point, Point)? = none,
}

pub type Panel { pub readonly art: Art, pub readonly labels: List<Label> }
  claim every label in @labels { safe_area.contains(label.frame) }

pub fn Panel.new(take art: Art, labels: [Label]) -> Panel {
  // A label is moved or squeezed to fit, but never dropped or cut short.
  claim result.labels.size == labels.size
  claim every i, label in labels { result.labels[i].text == label.text }

  // One that already fits stays beside whatever it names.
  claim every i, label in labels {
    if safe_area.contains(label.frame) { result.labels[i] == label }
  }

  Panel { art, labels: labels.map(label => label.fitted_in(safe_area)) }
}
