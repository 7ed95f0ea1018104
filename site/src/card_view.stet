// The part of the form where the card is sized, looked over and printed.
import icons { Icon }
import ./checks { Finding, Rewording }
import ./desk
import ./form_view { Slider }
import ./pen
import ./printing
import ./sequence { least_wrist, most_wrist }
import ./sheet_view { Sheet }
import ./sheets { sheets_for }

pub view Card() {
  live sheets = sheets_for(desk.current)

  <div class="boxes controls">
    <Checks/>
    <Rewordings/>
    <WristSize/>
    <div class="box">
      <span class="caption">"A4 or Letter, on its side, at 100%"</span>
      <PrintButton label="Print the card"/>
    </div>
  </div>
  <div class="sheets">
    for at, pieces in @sheets key at {
      <Sheet sequence={desk.current} pieces={pieces} number={at + 1} count={@sheets.size}/>
    }
  </div>
}

pub view PrintButton(label: Str) {
  <button
    class="primary"
    disabled={desk.current.tracing.lobes.is_empty()}
    on.click={printing.print_card()}
  >
    <Icon name={icons.printer}/>{label}
  </button>
}

view Checks() {
  live faults = checks.faults(desk.current.tracing)
  live cautions = checks.cautions(desk.current)

  <div class="box checks">
    <span class="caption">"Checked before printing"</span>
    <ul>
      if desk.current.tracing.lobes.is_empty() {
        <li>"There's nothing to print until you draw a lobe."</li>
      } else if @faults.is_empty() {
        <li class="passed">"✓ Every turn joins its neighbors."</li>
      }
      for i, finding in @faults key i { <li class="fault"><Remark finding={finding}/></li> }
      for i, finding in @cautions key i { <li><Remark finding={finding}/></li> }
    </ul>
  </div>
}

view Remark(finding: Finding) {
  fn show() {
    pen.select(finding.index)
    Window.scroll_into_view("selected-step")
  }

  <button class="link" on.click={show()}>"Step {finding.index + 1}"</button>
  ": {finding.text}"
}

view Rewordings() {
  live all = checks.rewordings(desk.current.tracing)

  if @all.is_empty() { return }

  <div class="box rewordings">
    <span class="caption">"Mirrored words to read over"</span>
    <ul>
      for rewording in @all key (rewording.index, rewording.writing) {
        <RewordingLine rewording={rewording}/>
      }
    </ul>
  </div>
}

view RewordingLine(rewording: Rewording) {
  Rewording { index, writing, words } = rewording

  <li>
    <span class="place" id="place-{index}-{Int(writing)}">
      <Remark finding={Finding { index, text: writing.label }}/>
    </span>
    <span><span class="caption">"Typed "</span><q>{words.typed}</q></span>
    <span><span class="caption">"Now reads "</span><q>{words.shown()}</q></span>
    <label>
      <input
        type="checkbox"
        aria-describedby="place-{index}-{Int(writing)}"
        checked={words.is_kept}
        on.change={desk.change_lobe(index, it => it.words(writing).is_kept = checked)}
      />
      "Keep as typed"
    </label>
  </li>
}

view WristSize() {
  wrist = desk.current.wrist

  <label class="box">
    <span class="caption">"Wrist, over the glove"</span>
    <span class="measure">"{wrist} mm ({(F64(wrist) / 25.4).to_fixed(1)} in)"</span>
    <Slider
      aria-label="Wrist"
      min={least_wrist}
      max={most_wrist}
      step="5"
      amount={wrist}
      on.slide={desk.change(it => it.wrist = value, field: "wrist")}
    />
  </label>
}
