// The rink plan that the coach draws on.
import ./camera { Camera }
import ./ink_view { Boards, Ink, JudgesTable }
import ./point { Point }
import ./rink { Judges, half_width }
import ./sequence { Sequence }
import ./strokes { stroke_of }

const plan_camera = Camera { scale: 2.0, center: Point(630.0, 345.0) }

pub view Plan(sequence: Sequence) {
  <svg class="plan" viewBox="0 0 1260 690" role="img" aria-label="Rink plan">
    <Ice judges={sequence.judges}/>
    for index in 0..sequence.tracing.lobes.size {
      <Ink stroke={stroke_of(sequence.tracing, index, plan_camera, 16.0)}/>
    }
  </svg>
}

// Skaters find their way by the hockey markings.
view Ice(judges: Judges) {
  <g transform={plan_camera.svg()}>
    <Boards/>
    <g class="markings">
      for x in [-72, 72] {
        <line class="blue" x1={x} y1={-half_width} x2={x} y2={half_width}/>
      }
      for x in [-260, 260] { <line x1={x} y1="-137" x2={x} y2="137"/> }
      <line x1="0" y1={-half_width} x2="0" y2={half_width}/>
      <circle class="blue" r="45"/>
      for x in [-200, 200] {
        for y in [-70, 70] { <circle cx={x} cy={y} r="45"/> }
      }
    </g>
    <JudgesTable judges={judges} depth={13.0}/>
  </g>

  middle = plan_camera.show(Point(0.0, judges.sign * 160.5))

  <text class="judges-name" x={middle.x} y={middle.y}>"JUDGES"</text>
}
