// The pieces that the form is made of.

pub view Part(letter: Str, title: Str, children: view()) {
  <section class="part" aria-label={title}>
    <h2><span>{letter}</span>{title}</h2>
    children()
  </section>
}

pub view TextBox(caption: Str, text: Str, on.write: Text) {
  <label class="box">
    <span class="caption">{caption}</span>
    <TextField maxlength="30" autocomplete="off" text={text} on.write={on.write(value)}/>
  </label>
}

// Every text field is one of these. The browser's own Undo knows nothing of which sequence is open,
// or of the mirror, so it's turned away. Run by a script, it can only be ignored once it's done.
pub view TextField(text: Str, on.write: Text, ...input) {
  <input
    class="typed"
    value={text}
    on.beforeinput={if is_from_history(event) { event.prevent_default() }}
    on.input={if not is_from_history(event) { on.write(value) }}
    ...
  />
}

fn is_from_history(event: TextEvent) -> Bool { event.input_type is "historyUndo" | "historyRedo" }

// A boxed field with a square to tick for each choice.
pub view Ticks<T: Equal + Owned + Copy>(
  caption: Str,
  choices: [T],
  chosen: T,
  name: fn(T) -> Text,
  on.choose: T,
) {
  <div class="box" role="group" aria-label={caption}>
    <span class="caption">{caption}</span>
    <div class="ticks">
      for i, choice in choices key i {
        <button class="plain tick" aria-pressed={choice == chosen} on.click={on.choose(choice)}>
          {name(choice)}
        </button>
      }
    </div>
  </div>
}
