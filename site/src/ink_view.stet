// What the rink plan and the printed panels both draw.
import ./labels { Label, Leader }
import ./rink { Judges, corner_radius, half_length, half_width }
import ./strokes { Stroke }

pub view Ink(stroke: Stroke) {
  <g class="ink {stroke.edge.foot.name} {stroke.edge.direction.name}">
    <path class="lobe" d={stroke.line.svg()}/>
    <path class="arrow" d={stroke.arrow}/>
    <path class="mark" class.broken={stroke.is_broken} d={stroke.mark}/>
  </g>
}

// `textLength` holds each label to the width of its frame, whichever font the device has.
pub view Labels(labels: [Label]) {
  for i, label in labels key i {
    if label.text.is_empty() { continue }
    frame = label.frame
    <text
      class={label.role.name}
      x={frame.left}
      y={frame.top + frame.height * 3 / 4}
      font-size={frame.height * 5 / 6}
      textLength={frame.width}
      lengthAdjust="spacingAndGlyphs"
    >
      if label.bold_end > 0 { <tspan class="bold">{label.text[..label.bold_end]}</tspan> }
      {label.text[label.bold_end..]}
    </text>
  }
}

pub view Leaders(leaders: [Leader]) {
  for i, leader in leaders key i {
    (from, to) = (leader.from, leader.to)
    <line class="leader for-{leader.role.name}" x1={from.x} y1={from.y} x2={to.x} y2={to.y}/>
    <circle class="leader-end for-{leader.role.name}" cx={to.x} cy={to.y} r="6"/>
  }
}

// This and the judges' table are in the rink's own units, so they go under a camera's transform.
pub view Boards() {
  <rect
    class="boards"
    x={-half_length}
    y={-half_width}
    width={2 * half_length}
    height={2 * half_width}
    rx={corner_radius}
  />
}

pub view JudgesTable(judges: Judges, depth: F64) {
  middle = judges.sign * (F64(half_width) + depth * 0.8)

  <rect class="judges" x="-110" y={middle - depth / 2.0} width="220" height={depth}/>
}
