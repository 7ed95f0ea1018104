// What's printed on the cover, which is the strip's first panel.
import ./arc { arc_of, arcs_of }
import ./camera { Camera }
import ./labels { Frame, Label }
import ./lettering { Berth, Lettering, Shape, Target, ring_round }
import ./panel { Art, Inset, Panel, safe_area }
import ./phrases { Stretch }
import ./point { Point }
import ./sequence { Sequence }
import ./tracing { Tracing }

const cover_camera = Camera { scale: 0.72, center: Point(250.0, 410.0) }

// The top of the folded stack says whose card it is, and where on the rink each panel is skated.
pub fn cover_panel(sequence: Sequence, stretches: [Stretch]) -> Panel {
  inset = cover_inset(sequence, stretches)
  steps = sequence.tracing.lobes.size.with_noun("step", "steps")
  particulars: List<Label> = [
    Label(:note, "SEQUENCE", 24, top: 28),
    Label(:heading, sequence.title.trim(), 50, top: 56),
    Label(:note, "SKATER", 24, top: 126),
    Label(:plain, sequence.skater.trim(), 44, top: 154),
    inset.judges_label("JUDGES"),
    Label(:note, if sequence.is_mirrored { "{steps} · MIRRORED" } else { steps }, 28, top: 616),
    Label(:note, "dashed lines go backward", 28, top: 646),
  ]

  numbers = cover_numbers(sequence.tracing, stretches)
  Panel(
    Art { rules: [116, 210, 606], leaders: numbers.leaders, inset },
    particulars + numbers.placed,
  )
}

// This has no faint line under its tracing, since that would fill the gaps between the dashes.
fn cover_inset(sequence: Sequence, stretches: [Stretch]) -> Inset {
  var forward = List<Text>(), backward = List<Text>()
  for index, lobe in sequence.tracing.lobes {
    line = cover_camera.show_arc(arc_of(sequence.tracing, index)).svg()
    if lobe.edge.direction == :forward { forward.push(line) } else { backward.push(line) }
  }

  starts =
    stretches.map(stretch => cover_camera.show(Point.at(sequence.tracing.joint(stretch.first))))
  Inset {
    camera: cover_camera,
    judges: sequence.judges,
    part: forward.join(" "),
    dashed: backward.join(" "),
    entries: starts,
  }
}

// There's one label for each stretch, in order.
pub fn cover_numbers(tracing: Tracing, stretches: [Stretch]) -> Lettering {
  arcs = arcs_of(tracing, Stretch.whole(tracing)).map(arc => cover_camera.show_arc(arc))

  // Numbers stop short of the judges' table, which is solid black and would hide them.
  beside_rink = Frame { ..safe_area, top: 296, height: 228 }
  var letters = Lettering(beside_rink, arcs.flat_map(arc => arc.points(8)))
  dots = stretches.map(stretch => Shape.dot(arcs[stretch.first].from))
  for at, stretch in stretches {
    first = arcs[stretch.first]
    angles = [0.0, 180.0, 60.0, -60.0, 120.0, -120.0].map(offset => first.inward(0.0) + offset)
    berths = angles.map(angle => Berth { subject: first.from, angle, gap: 10.0 })
      + [40.0, 80.0].flat_map(gap => ring_round(first.from, gap))

    // Stretches that start on the very same spot share a dot. On so small a rink, the usual lead
    // would give a line to many more numbers, so here one only has to be nearest.
    own = Shape.dot(first.from)
    target = Target { own, rivals: dots.filter(dot => dot != own), least_lead: 0.0 }
    _ = letters.place([Label(:heading, "{at + 1}", 36)], berths, target)
  }

  letters
}
