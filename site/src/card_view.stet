// The part of the form where the card is sized, looked over and printed.
import icons { Icon }
import ./desk
import ./sequence { least_wrist, most_wrist }
import ./sheet_view { Sheet }
import ./strip { panels_of, pieces_of, sheets_of }

pub view Card() {
  live sheets = sheets_of(pieces_of(panels_of(desk.current)))

  <div class="boxes controls">
    <WristSize/>
    <div class="box">
      <span class="caption">"A4 or Letter, on its side, at 100%"</span>
      <button class="primary" on.click={Window.print()}>
        <Icon name={icons.printer}/>"Print the card"
      </button>
    </div>
  </div>
  <div class="sheets">
    for at, pieces in @sheets key at {
      <Sheet sequence={desk.current} pieces={pieces} number={at + 1} count={@sheets.size}/>
    }
  </div>
}

view WristSize() {
  wrist = desk.current.wrist

  <label class="box">
    <span class="caption">"Wrist, measured over the glove"</span>
    <span class="measure">"{wrist} mm ({(F64(wrist) / 25.4).to_fixed(1)} in)"</span>
    <input
      type="range"
      aria-label="Wrist"
      min={least_wrist}
      max={most_wrist}
      step="5"
      value={wrist}
      on.input={desk.change(it => it.wrist = value, field: "wrist")}
    />
  </label>
}
