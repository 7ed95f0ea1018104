// The boxes for moving, turning and resizing the whole tracing.
import ./desk
import ./edges { Curve }
import ./form_view { Amount, Ticks }
import ./gesture { Tool }
import ./pen
import ./plan
import ./point { Point }

// Its units are the rink's decimeters.
type Meters = Decimal(1)

// These are on the screen, where the rink may stand on its end.
table Way | angle: F64 {
  right   | 0.0
  left    | 180.0
  up      | -90.0
  down    | 90.0
}

var way = Way.right
var spin = Curve.clockwise

fn move_by(typed: Str) {
  // Some phones' number pads have a comma in place of a point.
  distance = Meters.read(typed.replace(",", "."))
    else return desk.refuse("Nothing was changed. Give meters to one decimal place, such as 1.5.")
  toward = Point.toward(@way.angle - plan.stage.camera.angle).rounded()
  desk.place(:move(toward.times(F64(distance.units))))
}

fn turn_by(typed: Str) {
  degrees =
    typed.to_int() else return desk.refuse("Nothing was changed. Give a whole number of degrees.")
  angle = F64(degrees % 360)
  desk.place(:turn(if @spin == :clockwise { angle } else { -angle }))
}

fn resize_to(typed: Str) {
  if typed.to_int() is some(percent) and percent > 0 {
    desk.place(:resize(F64(percent) / 100.0))
  } else {
    desk.refuse("Nothing was changed. Give a whole percent, from 1 up.")
  }
}

pub view PlacingBoxes() {
  <fieldset class="boxes" aria-label="Placing" disabled={desk.current.tracing.lobes.is_empty()}>
    <Ticks
      caption="Drag on the rink to"
      choices={Tool.all}
      chosen={pen.tool}
      name={tool => tool.label}
      on.choose={pen.choose_tool(value)}
    />
    <Amount
      caption="Move it all by"
      label="Meters to move"
      first="1.0"
      verb="Move it"
      on.send={move_by(value)}
    >
      "m"
      <select class="typed" aria-label="Way to move" value={edit @way}>
        for choice in Way.all { <option value={choice.name}>{choice.name}</option> }
      </select>
    </Amount>
    <Amount
      caption="Turn it about its start by"
      label="Degrees to turn"
      first="5"
      verb="Turn it"
      on.send={turn_by(value)}
    >
      "°"
      <select class="typed" aria-label="Way to turn" value={edit @spin}>
        for choice in Curve.all { <option value={choice.name}>{choice.name}</option> }
      </select>
    </Amount>
    <Amount
      caption="Resize it about its start to"
      label="Percent of its present size"
      first="90"
      verb="Resize it"
      on.send={resize_to(value)}
    >
      "% of its size"
    </Amount>
  </fieldset>
}
