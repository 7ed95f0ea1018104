// The pieces that the form is made of.
import ./point { Point }

// By the time a finger has gone this many pixels, the browser has chosen whether to scroll.
const tap_reach = 16.0

// A finger on a slider. Once it has gone sideways, it's no different from a mouse.
type Finger = undecided(landed: Point, knob: Int) | scrolling

pub view Part(letter: Str, title: Str, children: view()) {
  <section class="part" aria-label={title}>
    <h2><span>{letter}</span>{title}</h2>
    children()
  </section>
}

pub view TextBox(caption: Str, text: Str, on.write: Text) {
  <label class="box">
    <span class="caption">{caption}</span>
    <TextField maxlength="30" autocomplete="off" text={text} on.write={on.write(value)}/>
  </label>
}

// Every text field is one of these. The browser's own Undo knows nothing of which sequence is open,
// or of the mirror, so it's turned away. Run by a script, it can only be ignored once it's done.
pub view TextField(text: Str, on.write: Text, ...input) {
  <input
    class="typed"
    value={text}
    on.beforeinput={if is_from_history(event) { event.prevent_default() }}
    on.input={if not is_from_history(event) { on.write(value) }}
    ...
  />
}

fn is_from_history(event: TextEvent) -> Bool { event.input_type is "historyUndo" | "historyRedo" }

// A box for a number, with the button that acts on it. The field starts with `first` in it, and
// `children` go after it, as its unit does.
pub view Amount(
  caption: Str,
  label: Str,
  first: Str,
  verb: Str,
  children: view(),
  on.send: Text,
  inputmode: Str = "decimal",
) {
  var typed: Text = first

  <form class="box" on.submit={on.send(@typed.trim())}>
    <span class="caption">{caption}</span>
    <div class="request">
      <TextField
        aria-label={label}
        inputmode={inputmode}
        autocomplete="off"
        text={@typed}
        on.write={@typed = value}
      />
      children()
      <button class="small">{verb}</button>
    </div>
  </form>
}

// The browser moves a slider's knob as soon as a finger lands, even one that's about to scroll. So
// that's only passed on once the finger goes sideways, or lifts where it landed.
pub view Slider(amount: Int, on.slide: Int, ...input) {
  var finger: Finger? = none
  live shown: Int = if @finger is some(:undecided(_, knob)) { knob } else { amount }

  fn hear(knob: Int) {
    match @finger {
      none => on.slide(knob)
      some(:undecided(landed, _)) => @finger = Finger.undecided(landed, knob)
      some(:scrolling) => {}
    }
  }

  fn follow(now: Point) {
    some(:undecided(landed, _)) = @finger else return
    if now.distance_to(landed) < tap_reach { return }
    gone = now.minus(landed)
    if gone.x.abs() > gone.y.abs() { accept() } else { @finger = Finger.scrolling }
  }

  fn accept() {
    some(:undecided(_, knob)) = @finger else return
    @finger = none
    on.slide(knob)
  }

  <input
    type="range"
    value={@shown}
    on.input={hear(value)}
    on.pointerdown={if event.touch { @finger = Finger.undecided(place_of(event), amount) }}
    on.pointermove={follow(place_of(event))}
    on.pointerup={accept()}
    on.pointercancel={if event.touch { @finger = Finger.scrolling }}
    on.touchend={@finger = none}
    on.touchcancel={@finger = none}
    ...
  />
}

fn place_of(event: PointerEvent) -> Point { Point(event.client_x, event.client_y) }

// A boxed field with a square to tick for each choice.
pub view Ticks<T: Equal + Owned + Copy>(
  caption: Str,
  choices: [T],
  chosen: T,
  name: fn(T) -> Text,
  on.choose: T,
) {
  <div class="box" role="group" aria-label={caption}>
    <span class="caption">{caption}</span>
    <div class="ticks">
      for i, choice in choices key i {
        <button class="plain tick" aria-pressed={choice == chosen} on.click={on.choose(choice)}>
          {name(choice)}
        </button>
      }
    </div>
  </div>
}
