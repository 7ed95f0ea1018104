@import "stet/look";

@palette { color: #1c4a9e; gray: warm; buttons: ink }

/* The page is a ruled test form: black rules on buff paper, filled in with a typewriter. */
:root {
  --ink: #1b2130;
  --faint-ink: #5c6170;
  --rule: #b9b8b0;
  --paper: #fffdf6;
  --shade: #f2eee0;
  --ice: #f8fbfe;
  --highlighter: #fff0a0;
  --left-foot: #1c4a9e;
  --right-foot: #a85a00;
  --red-pen: #c8102e;
  --green-pen: #17683f;
  --line: 6px;
  --radius: 0px;
  --font-sans: "Helvetica Neue", Helvetica, Arial, "Liberation Sans", sans-serif;
  --font-heading: Georgia, "Liberation Serif", serif;
  --font-typed: Menlo, Consolas, "Liberation Mono", "DejaVu Sans Mono", monospace;
}

html, body { background: #d5dde3 }

.form {
  max-width: 84rem;
  margin: 1rem auto;
  padding: 1.25rem 1.75rem 1.75rem;
  background: var(--paper);
  color: var(--ink);
  box-shadow: 0 2px 14px #1b213033;
}

.masthead {
  display: flex;
  flex-wrap: wrap;
  gap: 0.75rem 1rem;
  align-items: end;
  justify-content: space-between;
  padding-bottom: 0.6rem;
  border-bottom: 4px double var(--ink);
}

.masthead h1 { font-size: 1.6rem; letter-spacing: 0.04em; text-transform: uppercase }
.masthead p { margin: 0; color: var(--faint-ink); font-size: 0.875rem }

.unreadable { margin: 0.9rem 0 0; padding: 0.5rem 0.7rem; border: 1.5px solid; color: var(--red-pen) }

.part { margin-top: 0.9rem; border: 1.5px solid var(--ink) }

.part > h2 {
  display: flex;
  gap: 0.7rem;
  align-items: center;
  margin: 0;
  border-bottom: 1px solid var(--ink);
  background: var(--shade);
  font: 700 0.8rem/1.8rem var(--font-sans);
  letter-spacing: 0.1em;
  text-transform: uppercase;
}

.part > h2 span {
  flex: 0 0 1.8rem;
  background: var(--ink);
  color: white;
  letter-spacing: 0;
  text-align: center;
}

.tools { display: flex; flex-wrap: wrap; gap: 0.25rem; align-items: center }
button.small { border: 1px solid var(--ink); background: var(--paper) }
button.small:hover { background: var(--shade) }

/* Each box rules its own right and bottom edges, and the row hides those at its outside. */
.boxes { display: flex; flex-wrap: wrap; overflow: hidden }
.boxes > .box { flex: 1 1 10rem }
.particulars { margin-top: 0.9rem; border: 1.5px solid var(--ink) }

.box {
  display: grid;
  gap: 0.1rem;
  align-content: start;
  min-width: 0;
  padding: 0.35rem 0.7rem 0.4rem;
  box-shadow: 1px 0 var(--ink), 0 1px var(--ink);
}

.box > label { min-height: 1.9rem; align-content: center; align-items: center; font-size: 0.875rem }

.caption {
  color: var(--faint-ink);
  font: 700 0.66rem/1rem var(--font-sans);
  letter-spacing: 0.08em;
  text-transform: uppercase;
}

input.typed, select.typed {
  width: 100%;
  height: 1.9rem;
  min-height: 0;
  padding-block: 0;
  padding-left: 0.1rem;
  border: 0;
  border-bottom: 1px dotted var(--faint-ink);
  background-color: transparent;
  box-shadow: none;
  color: var(--ink);
  font: 1rem var(--font-typed);
}

/* A row of boxes that's unavailable as a whole, and a box's line for an amount and its button. */
fieldset.boxes { gap: 0; min-width: 0; margin: 0; padding: 0; border: 0; border-top: 1px solid var(--ink) }
.request { display: flex; gap: 0.4rem; align-items: center; font-size: 0.875rem; white-space: nowrap }
.request input.typed { flex: none; width: 3rem; padding-right: 0.1rem; text-align: right }
.request button { margin-left: auto }

.edge-code { font-family: var(--font-typed); font-weight: 700 }
.edge-code.left { color: var(--left-foot) }
.edge-code.right { color: var(--right-foot) }

.ticks { display: flex; flex-wrap: wrap; gap: 0 0.9rem }

.tick {
  display: flex;
  gap: 0.4rem;
  align-items: center;
  width: auto;
  min-height: 1.9rem;
  font-size: 0.875rem;
}

.tick::before {
  content: "";
  flex: none;
  width: 1rem;
  height: 1rem;
  border: 1.5px solid var(--ink);
  box-shadow: inset 0 0 0 2px var(--paper);
}

.tick:hover::before { background: var(--rule) }
.tick[aria-pressed="true"]::before { background: var(--ink) }

@media screen and (max-width: 45rem) {
  .form { margin: 0; padding: 0.75rem 0.5rem }
  .masthead h1 { font-size: 1.2rem }
  .tools { flex: 1; gap: 0; justify-content: space-between }
  .tools > button { padding-inline: 0.55rem }
  .tools > button svg { display: none }
  .particulars > :first-child { flex-basis: 100% }
}

/* Only the sheets are printed. Anything wider beside them would make the browser shrink the page. */
@page { size: landscape; margin: 10mm }

@media print {
  html, body { background: none }
  body, .form, .part { margin: 0; padding: 0; border: 0; background: none; box-shadow: none }
  .form > :not(:has(.sheets)), .part > h2 { display: none }
}
