// Draws one panel of the strip.
import ./ink_view { Boards, Ink, JudgesTable, Labels, Leaders }
import ./panel { Inset, Panel, safe_area }
import ./strokes { arrowhead }

pub view Face(panel: Panel) {
  for y in panel.art.rules {
    <line class="rule" x1={safe_area.left} y1={y} x2={safe_area.right()} y2={y}/>
  }
  if panel.art.inset is some(inset) { <TinyRink inset={inset}/> }
  if panel.art.way_in is some((from, to)) {
    <path class="lead" d="M {from.svg()} L {to.svg()}"/>
    <path class="way-in" d={arrowhead(from, -90.0, 17.0)}/>
  }
  for stroke in panel.art.strokes { <Ink stroke={stroke}/> }
  <Leaders leaders={panel.art.leaders}/>
  <Labels labels={panel.labels}/>
}

view TinyRink(inset: Inset) {
  <g class="tiny-rink" transform={inset.camera.svg()} stroke-width={2.0 / inset.camera.scale}>
    <Boards/>
    <JudgesTable judges={inset.judges} depth={32.0}/>
  </g>
  <path class="whole" d={inset.whole}/>
  <path class="stretch" d={inset.part}/>
  if not inset.dashed.is_empty() { <path class="stretch dashed" d={inset.dashed}/> }
  for i, entry in inset.entries key i {
    <circle class="entry" cx={entry.x} cy={entry.y} r="5.5"/>
  }
}
