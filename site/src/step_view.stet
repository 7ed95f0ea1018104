// The boxes for the step that's selected.
import icons { Icon }
import ./desk
import ./edges { Curve, Direction, Foot }
import ./form_view { Slider, Ticks }
import ./pen
import ./sketch
import ./tracing { Lobe, least_sweep, most_sweep }
import ./turns { Turn }

pub view SelectedStep() {
  <div class="step" id="selected-step">
    if pen.selected is some(index) and desk.current.tracing.lobes.get(index) is some(lobe) {
      <Title index={index} lobe={lobe}/>
      <div class="boxes"><Choices index={index} lobe={lobe}/></div>
      if desk.current.tracing.is_broken_at(index) {
        <Objection index={index} lobe={lobe} entry={desk.current.tracing.lobes[index - 1].edge}/>
      }
      <div class="actions">
        <button class="small" on.click={desk.lengthen(sketch.split(desk.current.tracing, index))}>
          "Split in two"
        </button>
        <button class="small" on.click={pen.remove_selected()}>"Remove step"</button>
      </div>
    } else {
      <p class="nothing">
        "There are no steps yet. Draw a lobe, and then choose its foot and direction here."
      </p>
    }
  </div>
}

view Title(index: Int, lobe: Lobe) {
  live count = desk.current.tracing.lobes.size

  <header>
    <button
      class="ghost icon"
      aria-label="Previous step"
      disabled={index == 0}
      on.click={pen.select(index - 1)}
    >
      <Icon name={icons.chevron_left}/>
    </button>
    <div role="status">
      <span class="caption">"Step {index + 1} of {@count}"</span>
      <strong class="edge-code {lobe.edge.foot.name}">{lobe.edge.code()}</strong>
      <span>"{lobe.edge.in_words()} edge"</span>
    </div>
    <button
      class="ghost icon"
      aria-label="Next step"
      disabled={index + 1 == @count}
      on.click={pen.select(index + 1)}
    >
      <Icon name={icons.chevron_right}/>
    </button>
  </header>
}

view Choices(index: Int, lobe: Lobe) {
  if index > 0 {
    <label class="box">
      <span class="caption">"Turn into this step"</span>
      <select
        class="typed"
        value={lobe.turn}
        on.change={desk.change_lobe(index, it => it.turn = value)}
      >
        for turn in Turn.all { <option value={turn.name}>{turn.label}</option> }
      </select>
    </label>
  }
  <Ticks
    caption="Foot"
    choices={Foot.all}
    chosen={lobe.edge.foot}
    name={foot => foot.label}
    on.choose={desk.change_lobe(index, it => it.edge.foot = value)}
  />
  <Ticks
    caption="Direction"
    choices={Direction.all}
    chosen={lobe.edge.direction}
    name={direction => direction.label}
    on.choose={desk.change_lobe(index, it => it.edge.direction = value)}
  />
  <Ticks
    caption="Curve"
    choices={Curve.all}
    chosen={lobe.edge.curve}
    name={curve => curve.label}
    on.choose={desk.change_lobe(index, it => it.edge.curve = value)}
  />
  <label class="box">
    <span class="caption">"Depth: {lobe.sweep}° of a circle"</span>
    <Slider
      aria-label="Depth"
      min={least_sweep}
      max={most_sweep}
      amount={lobe.sweep}
      on.slide={desk.change_lobe(index, it => it.sweep = value, field: "depth")}
    />
  </label>
}

// Says why a turn can't join its neighbors, and offers the ways to mend it.
view Objection(index: Int, lobe: Lobe, entry: edges.Edge) {
  live followed = desk.current.tracing.followed_from(index)

  <div class="objection">
    <p>{lobe.turn.objection(entry, lobe.edge)}</p>
    for turn in turns.joining(entry, lobe.edge) {
      <button class="small" on.click={desk.change_lobe(index, it => it.turn = turn)}>
        "Use {turn.label.lower_ascii()}"
      </button>
    }
    if @followed != desk.current.tracing {
      <button class="small" on.click={desk.redraw(@followed)}>
        "Keep it, and change the steps to suit"
      </button>
    }
  </div>
}
