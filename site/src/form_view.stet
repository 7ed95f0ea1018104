// The pieces that the form is made of.

pub view Part(letter: Str, title: Str, children: view()) {
  <section class="part" aria-label={title}>
    <h2><span>{letter}</span>{title}</h2>
    children()
  </section>
}

pub view TextBox(caption: Str, text: Str, on.write: Text) {
  <label class="box">
    <span class="caption">{caption}</span>
    <input class="typed" maxlength="30" autocomplete="off" value={text} on.input={on.write(value)}/>
  </label>
}

// A boxed field with a square to tick for each choice.
pub view Ticks<T: Equal + Owned + Copy>(
  caption: Str,
  choices: [T],
  chosen: T,
  name: fn(T) -> Text,
  on.choose: T,
) {
  <div class="box" role="group" aria-label={caption}>
    <span class="caption">{caption}</span>
    <div class="ticks">
      for i, choice in choices key i {
        <button class="plain tick" aria-pressed={choice == chosen} on.click={on.choose(choice)}>
          {name(choice)}
        </button>
      }
    </div>
  </div>
}
