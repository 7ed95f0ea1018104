// The ruled list of steps, where phrases are marked and counts and reminders are written.
import fields
import extra/data_table
import ./desk
import ./faces { phrase_panel }
import ./form_view { TextField }
import ./keys
import ./panel { panel_height, panel_width }
import ./panel_view { Face }
import ./pen
import ./phrases { panel_stretches }
import ./tracing { Lobe, Tracing, most_counts }

data Line { number: Int, panel: Int, is_first: Bool, spoken: Text }

pub Line is fields.Fields

fn lines_of(drawn: Tracing) -> List<Line> {
  var lines = List<Line>()
  for at, stretch in panel_stretches(drawn) {
    for i, spoken in stretch.counts(drawn) {
      lines.push(Line { number: stretch.first + i + 1, panel: at + 1, is_first: i == 0, spoken })
    }
  }

  lines
}

// Steps only make sense in the order that they're skated, so no column sorts.
const columns = [
  data_table.column("number", "Step", sortable: false),
  data_table.column("panel", "Begins a phrase", sortable: false),
  data_table.column("spoken", "Counts", sortable: false),
  data_table.column("reminder", "Reminder", sortable: false, has_data: false),
]

const one_page = data_table.Query { page_size: 1_000_000 }

pub view Phrasing() {
  <div class="phrasing">
    <StepList/>
    <div class="aside"><SelectedPanel/></div>
  </div>
}

view SelectedPanel() {
  index = pen.selected else return
  all = panel_stretches(desk.current.tracing)
  at = all.find_where(stretch => stretch.has(index)) else return

  <figure>
    <figcaption class="caption">"Panel {at + 1} of {all.size}, enlarged"</figcaption>
    <svg
      class="close-up"
      viewBox="0 0 {panel_width} {panel_height}"
      role="img"
      aria-label="Panel {at + 1}"
    >
      <Face panel={phrase_panel(desk.current, all[at], at + 1)}/>
    </svg>
    <p>"The skater enters at the arrow. J on the tiny rink shows where the judges sit."</p>
    if desk.current.is_mirrored {
      <p>"Mirroring swaps “left” and “right” in reminders too, so read them over."</p>
    }
  </figure>
}

view StepList() {
  live table =
    data_table.table(lines_of(desk.current.tracing), line => "{line.number}", columns, one_page)

  <data_table.Table
    table={@table}
    label="Steps"
    empty="Steps are listed here as you draw them."
    cards={false}
    class="steps"
    on.keydown={keys.hold_back_typing(event)}
  >
    view row(index, row) {
      <data_table.TableRow
        table={@table}
        index={index}
        row={row}
        cell={Cell}
        class.opens-panel={row.record.is_first}
        class.chosen={pen.selected == row.record.number - 1}
        on.focusin={pen.select(row.record.number - 1)}
      />
    }
  </data_table.Table>
}

view Cell(line: Line, field: Text) {
  index = line.number - 1
  lobe = desk.current.tracing.lobes.get(index) else return

  <div class="cell">
    match field {
      "number" => <StepName index={index} lobe={lobe}/>
      "panel" => <PhraseMark index={index} lobe={lobe} line={line}/>
      "spoken" => <Counts index={index} lobe={lobe} spoken={line.spoken}/>
      else => <Reminder index={index} lobe={lobe}/>
    }
  </div>
}

view StepName(index: Int, lobe: Lobe) {
  <span class="step-number">{index + 1}</span>
  <span class="edge-code {lobe.edge.foot.name}">{lobe.edge.code()}</span>
  if desk.current.tracing.is_broken_at(index) {
    <strong class="turn-name wrong">"✗ {lobe.turn.label}"</strong>
  } else {
    <span class="turn-name">
      if index == 0 { "Start" } else { {lobe.turn.label} }
    </span>
  }
}

view PhraseMark(index: Int, lobe: Lobe, line: Line) {
  var is_tapped = false

  // A finger doesn't move on to the name, since that would bring up a phone's keyboard.
  fn mark(begins: Bool) {
    desk.change_lobe(index, it => it.begins_phrase = begins)
    if not begins or @is_tapped { return }
    Window.focus("phrase-name-{index}")
    Window.place_caret("phrase-name-{index}", lobe.phrase_name.shown())
  }

  begins = index == 0 or lobe.begins_phrase

  <input
    type="checkbox"
    aria-label="Begin a phrase at step {line.number}"
    checked={begins}
    disabled={index == 0}
    on.click={@is_tapped = event.touch}
    on.change={mark(checked)}
  />
  if line.is_first { <span class="panel-number">{line.panel}</span> }
  if begins {
    <TextField
      id="phrase-name-{index}"
      aria-label="Name of phrase {line.panel}"
      placeholder="Name it"
      maxlength="18"
      text={lobe.phrase_name.shown()}
      on.write={desk.change_lobe(
        index,
        it => it.phrase_name = it.phrase_name.rewritten(value),
        field: "phrase",
      )}
    />
  } else if line.is_first {
    <small>"runs on to a new panel"</small>
  }
}

view Counts(index: Int, lobe: Lobe, spoken: Str) {
  <select
    class="typed"
    aria-label="Counts for step {index + 1}"
    value={lobe.counts}
    on.change={desk.change_lobe(index, it => it.counts = value)}
  >
    for counts in 1..=most_counts { <option value={counts}>{counts}</option> }
  </select>
  <small class="spoken">"on {spoken}"</small>
}

view Reminder(index: Int, lobe: Lobe) {
  <TextField
    aria-label="Reminder for step {index + 1}"
    maxlength="28"
    text={lobe.reminder.shown()}
    on.write={desk.change_lobe(
      index,
      it => it.reminder = it.reminder.rewritten(value),
      field: "reminder",
    )}
  />
}
