// The rink plan that the coach draws on.
import ./camera { Camera }
import ./figure { Stage }
import ./ink_view { Boards, Ink, JudgesTable, Labels }
import ./labels { Frame }
import ./point { Point }
import ./rink { Judges, half_width }
import ./sequence { Sequence }

const plan_camera = Camera { scale: 2.0, center: Point(630.0, 345.0) }
const plan_area = Frame { left: 0, top: 0, width: 1260, height: 690 }
const stage = Stage { camera: plan_camera, area: plan_area, size: 25 }

pub view Plan(sequence: Sequence) {
  live numbers = List.filled_by(sequence.tracing.lobes.size, i => "no.{i + 1}")
  live drawn = figure.draw(sequence.tracing, 0, @numbers, stage)

  <svg
    class="plan"
    viewBox="0 0 {plan_area.width} {plan_area.height}"
    role="img"
    aria-label="Rink plan"
  >
    <Ice judges={sequence.judges}/>
    for stroke in @drawn.strokes { <Ink stroke={stroke}/> }
    <Labels labels={@drawn.labels}/>
  </svg>
}

// Skaters find their way by the hockey markings.
view Ice(judges: Judges) {
  <g transform={plan_camera.svg()}>
    <Boards/>
    <g class="markings">
      for x in [-72, 72] {
        <line class="blue" x1={x} y1={-half_width} x2={x} y2={half_width}/>
      }
      for x in [-260, 260] { <line x1={x} y1="-137" x2={x} y2="137"/> }
      <line x1="0" y1={-half_width} x2="0" y2={half_width}/>
      <circle class="blue" r="45"/>
      for x in [-200, 200] {
        for y in [-70, 70] { <circle cx={x} cy={y} r="45"/> }
      }
    </g>
    <JudgesTable judges={judges} depth={13.0}/>
  </g>

  middle = plan_camera.show(Point(0.0, judges.sign * 160.5))

  <text class="judges-name" x={middle.x} y={middle.y}>"JUDGES"</text>
}
