// The sheets that are printed. The screen shows the very same drawings.
import ./ink_view { Labels }
import ./labels { Frame, Label }
import ./panel { panel_height, panel_width }
import ./panel_view { Face }
import ./sequence { Sequence, Wrist }
import ./sheets { cuff_top, directions_top, full_width, sheet_margin, top_of }
import ./strip { Piece, cuff_for, left_of, sheet_height, sheet_width, tab_width, units_per_mm }

const directions = [
  "1. Cut out the strip and the cuff along their solid outlines.",
  "2. Fold the strip back and forth, with the title panel on top.",
  "3. Tape the back of the stack to the box on the cuff.",
  "4. Tape the cuff round the glove. A hair tie holds the stack shut.",
]

pub view Sheet(sequence: Sequence, pieces: [Piece], number: Int, count: Int) {
  <svg
    class="sheet"
    width="{sheet_width / units_per_mm}mm"
    height="{sheet_height / units_per_mm}mm"
    viewBox="{-sheet_margin} {-sheet_margin} {sheet_width} {sheet_height}"
    role="img"
    aria-label="Sheet {number} of {count}"
  >
    <Heading sequence={sequence} number={number} count={count}/>
    for row, piece in pieces {
      <g transform="translate(0 {top_of(row)})"><StripPiece piece={piece}/></g>
    }
    if number == 1 {
      <g transform="translate(0 {cuff_top})"><CuffPiece wrist={sequence.wrist}/></g>
      <g transform="translate(0 {directions_top})"><Directions/></g>
    }
  </svg>
}

view Heading(sequence: Sequence, number: Int, count: Int) {
  <text class="title" y="52">"STEP SEQUENCE WRIST CARD"</text>
  <text class="caption to-right" x={full_width} y="52">"Sheet {number} of {count}"</text>
  <Field left={0} width={750} caption="Sequence" text={sequence.title}/>
  <Field left={750} width={600} caption="Skater" text={sequence.skater}/>
  <Field left={1350} width={600} caption="Coach" text={sequence.coach}/>
  <Field
    left={1950}
    width={250}
    caption="Mirrored"
    text={if sequence.is_mirrored { "Yes" } else { "No" }}
  />
  <Field left={2200} width={full_width - 2200} caption="Date" text=""/>
}

view Field(left: Int, width: Size, caption: Str, text: Str) {
  room = Frame { left: left + 18, top: 126, width: width - 36, height: 50 }

  <rect class="ruled" x={left} y="80" width={width} height="110"/>
  <text class="caption" x={room.left} y="112">{caption}</text>
  <g class="filled-in"><Labels labels={[Label(:plain, text, 48).fitted_in(room)]}/></g>
}

view StripPiece(piece: Piece) {
  end = left_of(piece.panels.size)

  <text class="caption" y="-18">
    if piece.has_tab {
      "Strip, piece {piece.index + 1}. Tape its shaded tab under the start of piece {piece.index + 2}."
    } else if piece.index > 0 {
      "Strip, piece {piece.index + 1}"
    } else {
      "Strip"
    }
  </text>
  for slot, panel in piece.panels key slot {
    <g class="panel" transform="translate({left_of(slot)} 0)"><Face panel={panel}/></g>
  }
  if piece.has_tab {
    tab = "l {tab_width} 50 v {panel_height - 100} l {-tab_width} 50"
    <path class="shaded" d="M {end} 0 {tab}"/>
    <path class="cut" d="M 0 0 H {end} {tab} H 0 Z"/>
  } else {
    <rect class="cut" width={end} height={panel_height}/>
  }
  for fold in piece.folds() {
    <line class="fold" class.mountain={fold.is_mountain} x1={fold.x} x2={fold.x} y2={panel_height}/>
  }
}

// The strip opens along the forearm, so the cuff is as wide as one panel.
view CuffPiece(wrist: Wrist) {
  cuff = cuff_for(wrist)
  middle = cuff.meets / 2
  overlap = "L {cuff.length} 50 V {panel_width - 50} L {cuff.meets} {panel_width}"

  <text class="caption" y="-18">
    "Cuff, {wrist} mm round. Its shaded end goes under its square end."
  </text>
  <rect class="band" width={cuff.meets} height={panel_width}/>
  <path class="shaded" d="M {cuff.meets} 0 {overlap}"/>
  <path class="cut" d="M 0 0 H {cuff.meets} {overlap} H 0 Z"/>
  <rect
    class="seat"
    x={middle - panel_height / 2}
    y="25"
    width={panel_height}
    height={panel_width - 50}
  />
  <text class="words centered" x={middle} y="240">"Tape the folded strip here"</text>
  <text class="caption centered" x={middle} y="290">"Top of the cards →"</text>
}

view Directions() {
  <path class="ruled" d="M 0 0 H {full_width} V 245 H 0 Z M 1020 0 V 245 M 1460 0 V 245"/>
  <text class="caption" x="18" y="36">"To make it"</text>
  for i, direction in directions key i {
    <text class="words" x="18" y={82 + 45 * i}>{direction}</text>
  }
  <text class="caption" x="1038" y="36">"Folds"</text>
  <text class="words" x="1038" y="82">"Mountain: print outside"</text>
  <path class="key mountain" d="M 1038 108 h 400"/>
  <text class="words" x="1038" y="172">"Valley: print inside"</text>
  <path class="key" d="M 1038 198 h 400"/>
  <g transform="translate(1520 0)"><Ruler/></g>
}

view Ruler() {
  <text class="caption" y="36">"Check the size"</text>
  <text class="words" y="82">
    "This ruler is 100 mm long. If it isn't, print again at 100% scale."
  </text>
  <rect class="shaded ruler" y="115" width={100 * units_per_mm} height="30"/>
  for mm in 0..=100 by 5 {
    x = mm * units_per_mm
    <path class="ruled" d="M {x} 115 v {if mm % 10 == 0 { 55 } else { 30 }}"/>
    if mm % 10 == 0 { <text class="caption centered" x={x} y="205">{mm}</text> }
  }
}
