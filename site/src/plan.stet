// Where the rink plan sits on the screen. On a phone it stands on its end, to be twice the size.
import ./arc { arc_of }
import ./boards { spot_near }
import ./camera { Camera }
import ./figure { Stage }
import ./gesture { Pointer }
import ./labels { Frame }
import ./phrases { panel_stretches }
import ./point { Point }
import ./rink { Judges }
import ./tracing { Tracing }

const lengthwise = Stage {
  camera: Camera { scale: 2.0, center: Point(630.0, 345.0) },
  area: Frame { left: 0, top: 0, width: 1260, height: 690 },
  size: 25,
}

pub const upright = Stage {
  camera: Camera { angle: -90.0, scale: 2.0, center: Point(345.0, 630.0) },
  area: Frame { left: 0, top: 0, width: 690, height: 1260 },
  size: 31,
}

pub var is_upright = is_narrow()
pub live stage = if @is_upright { upright } else { lengthwise }

fn is_narrow() -> Bool { Window.size().0 < 600 }

fn board_toward(angle: F64) -> Point { Point.at(spot_near(Point.toward(angle).times(340.0))) }

task follow_window {
  loop {
    await Window.wait_for(["resize"])
    @is_upright = is_narrow()
  }
}

pub fn pointer_of(event: PointerEvent, tags: [Frame]) -> Pointer {
  per_pixel = F64(@stage.area.width) / max(event.width, 1.0)
  reach_pixels = if event.touch { 18.0 } else { 12.0 }
  shown = Point(event.x, event.y).times(per_pixel)
  Pointer {
    id: event.id,
    is_finger: event.touch,
    at: @stage.camera.locate(shown),
    reach: reach_pixels * per_pixel / @stage.camera.scale,
    label: tags.find_where(tag => tag.covers(shown)),
  }
}

// A panel's number stands just inside the start of its first lobe.
pub fn flags_of(drawn: Tracing, camera: Camera) -> List<Point> {
  panel_stretches(drawn).map(stretch => {
    lobe = camera.show_arc(arc_of(drawn, stretch.first))
    lobe.from.moved(lobe.inward(0.0), 36.0)
  })
}

pub fn table_middle(judges: Judges) -> Point { Point(0.0, judges.sign * 160.5) }

// Adds all that's drawn on the plan besides the tracing, for labels to stay off.
pub fn furnished(bare: Stage, drawn: Tracing, judges: Judges) -> Stage {
  boards = List.filled_by(180, i => bare.camera.show(board_toward(2.0 * F64(i))))
  markers = flags_of(drawn, bare.camera) + [bare.camera.show(Point.at(drawn.start))]
  middle = bare.camera.show(table_middle(judges))
  corner = bare.camera.show(table_middle(judges).plus(Point(111.0, 7.0)))
  bench = Frame.around(middle, corner.minus(middle))
  solids = markers.map(marker => Frame.around(marker, Point(13.0, 13.0))) + [bench]
  Stage { ..bare, keep_clear: boards, solids }
}
