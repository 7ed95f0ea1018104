// The part of the form where the tracing is drawn.
import icons { Icon }
import ./desk
import ./pen
import ./place_view { PlacingBoxes }
import ./plan_view { Plan }
import ./repeat_view { Repeating }
import ./step_view { SelectedStep }
import ./playback
import ./turns { Turn }

pub view Drawing() {
  <div class="drawing">
    <div class="rink">
      <TurnPalette/>
      <Plan/>
      <Legend/>
      <PlacingBoxes/>
    </div>
    <SelectedStep/>
  </div>
  <Repeating/>
}

view TurnPalette() {
  <div class="turns" role="group" aria-label="Next turn">
    <p class="caption">
      if desk.current.tracing.lobes.is_empty() {
        "Drag the black dot to where the skater starts, then click the ice where the first lobe ends"
      } else if pen.tool != :draw {
        "Dragging will now {pen.tool.name} the whole tracing. To draw again, choose a turn"
      } else {
        "To add a lobe, choose the turn into it, then click the ice where it ends"
      }
    </p>
    <div class="keys">
      for turn in Turn.all {
        <button class="plain" aria-pressed={turn == pen.turn} on.click={pen.choose_turn(turn)}>
          {turn.label}
        </button>
      }
    </div>
  </div>
}

view Legend() {
  <p class="legend">
    <button
      class="small"
      disabled={desk.current.tracing.lobes.is_empty()}
      on.click={playback.toggle()}
    >
      if playback.is_playing {
        <Icon name={icons.square}/>"Stop"
      } else {
        <Icon name={icons.play}/>"Skate it through"
      }
    </button>
    <span class="line left">"Left foot"</span>
    <span class="line right">"Right foot"</span>
    <span class="line">"Forward"</span>
    <span class="line backward">"Backward"</span>
    <span class="hint">
      {pen.tool.hint}
      " With Draw, a finger drags only the selected step's lobe and its two joints. Tap a step first."
    </span>
  </p>
}
