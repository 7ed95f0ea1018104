// The rink plan that the coach draws on.
import ./desk
import ./figure { Stage }
import ./ink_view { Boards, Ink, JudgesTable, Labels, Leaders }
import ./pen
import ./plan
import ./playback
import ./point { Point }
import ./rink { Judges, half_width }
import ./tracing { Tracing }

pub view Plan() {
  live numbers = List.filled_by(pen.shown.lobes.size, i => "step {i + 1}")
  live flags = plan.flags_of(pen.shown, plan.stage.camera)
  live stage = plan.furnished(plan.stage, pen.shown, desk.current.judges)
  live drawn = figure.draw(pen.shown, 0, @numbers, @stage)

  <svg
    class="plan"
    class.placing={pen.tool != :draw}
    class.can-grab={pen.grip != :open_ice}
    viewBox="0 0 {plan.stage.area.width} {plan.stage.area.height}"
    role="img"
    aria-label="Rink plan"
    on.pointerdown={if event.button == 0 { pen.press(plan.pointer_of(event, @drawn.tags)) }}
    on.pointermove={pen.move(plan.pointer_of(event, @drawn.tags))}
    on.pointerup={pen.release(plan.pointer_of(event, @drawn.tags))}
    on.pointercancel={pen.let_go()}
    on.pointerleave={pen.let_go()}
    // A finger scrolls the page, unless it has hold of something.
    on.touchmove={if pen.blocks_scrolling { event.prevent_default() }}
  >
    <Ice judges={desk.current.judges}/>
    for stroke in @drawn.strokes {
      if stroke.index == pen.selected { <path class="highlight" d={stroke.arc.svg()}/> }
    }
    <Joints/>
    for stroke in @drawn.strokes { <Ink stroke={stroke}/> }
    <Leaders leaders={@drawn.leaders}/>
    <Labels labels={@drawn.labels}/>
    for at, flag in @flags key at {
      <g class="flag" transform="translate({flag.svg()})">
        <rect x="-12" y="-12" width="24" height="24"/>
        <text>{at + 1}</text>
      </g>
    }
    if pen.preview is some(longer) { <NextLobe longer={longer} stage={@stage}/> }
    if not pen.outline.is_empty() {
      lines = pen.outline.map(arc => plan.stage.camera.show_arc(arc).svg())
      <path class="outline" class.misplaced={not pen.fits} d={lines.join(" ")}/>
    }
    <Skater/>
  </svg>
}

view Joints() {
  for index in 0..=pen.shown.lobes.size {
    at = plan.stage.camera.show(Point.at(pen.shown.joint(index)))
    is_broken = index < pen.shown.lobes.size and pen.shown.is_broken_at(index)
    <circle
      class="joint"
      class.start={index == 0}
      class.broken={is_broken}
      class.gripped={pen.grip == :joint(index)}
      cx={at.x}
      cy={at.y}
      r={if is_broken { 22 } else { 9 }}
    />
  }
}

view NextLobe(longer: Tracing, stage: Stage) {
  live drawn = figure.draw(longer, longer.lobes.size - 1, ["add"], stage)

  <g class="preview">
    for stroke in @drawn.strokes { <Ink stroke={stroke}/> }
    <Labels labels={@drawn.labels}/>
  </g>
}

// The skater's nose points the way that she faces, and she carries the count.
view Skater() {
  pose = playback.pose else return

  <g class="skater" transform="translate({plan.stage.camera.show(pose.at).svg()})">
    <path
      d="M 10 -17 L 34 0 L 10 17 Z"
      transform="rotate({pose.facing + plan.stage.camera.angle})"
    />
    <circle r="20"/>
    <text>{pose.count}</text>
  </g>
}

// Skaters find their way by the hockey markings.
view Ice(judges: Judges) {
  <g transform={plan.stage.camera.svg()} stroke-width="1.2">
    <Boards/>
    <g class="markings">
      for x in [-72, 72] {
        <line class="blue" x1={x} y1={-half_width} x2={x} y2={half_width}/>
      }
      for x in [-260, 260] { <line x1={x} y1="-137" x2={x} y2="137"/> }
      <line x1="0" y1={-half_width} x2="0" y2={half_width}/>
      <circle class="blue" r="45"/>
      for x in [-200, 200] {
        for y in [-70, 70] { <circle cx={x} cy={y} r="45"/> }
      }
    </g>
    <JudgesTable judges={judges} depth={13.0}/>
  </g>

  middle = plan.stage.camera.show(plan.table_middle(judges))

  <text class="judges-name" transform="translate({middle.svg()}) rotate({plan.stage.camera.angle})">
    "JUDGES"
  </text>
}
