@import "stet/look";

@palette { color: #1c4a9e; gray: warm; buttons: ink }

/* The page is a ruled test form: black rules on buff paper, filled in with a typewriter. */
:root {
  --ink: #1b2130;
  --faint-ink: #5c6170;
  --rule: #b9b8b0;
  --paper: #fffdf6;
  --shade: #f2eee0;
  --ice: #f8fbfe;
  --highlighter: #fff0a0;
  --left-foot: #1c4a9e;
  --right-foot: #a85a00;
  --red-pen: #c8102e;
  --green-pen: #17683f;
  --radius: 0px;
  --font-sans: "Helvetica Neue", Helvetica, Arial, "Liberation Sans", sans-serif;
  --font-heading: Georgia, "Liberation Serif", serif;
  --font-typed: Menlo, Consolas, "Liberation Mono", "DejaVu Sans Mono", monospace;
}

html, body { background: #d5dde3 }

.form {
  max-width: 84rem;
  margin: 1rem auto;
  padding: 1.25rem 1.75rem 1.75rem;
  background: var(--paper);
  color: var(--ink);
  box-shadow: 0 2px 14px #1b213033;
}

.masthead {
  display: flex;
  flex-wrap: wrap;
  gap: 0.75rem 1rem;
  align-items: end;
  justify-content: space-between;
  padding-bottom: 0.6rem;
  border-bottom: 4px double var(--ink);
}

.masthead h1 { font-size: 1.6rem; letter-spacing: 0.04em; text-transform: uppercase }
.masthead p { margin: 0; color: var(--faint-ink); font-size: 0.875rem }

.part { margin-top: 0.9rem; border: 1.5px solid var(--ink) }

.part > h2 {
  display: flex;
  gap: 0.7rem;
  align-items: center;
  margin: 0;
  border-bottom: 1px solid var(--ink);
  background: var(--shade);
  font: 700 0.8rem/1.8rem var(--font-sans);
  letter-spacing: 0.1em;
  text-transform: uppercase;
}

.part > h2 span { flex: 0 0 1.8rem; background: var(--ink); color: white; letter-spacing: 0; text-align: center }

@media screen and (max-width: 45rem) {
  .form { margin: 0; padding: 0.75rem 0.5rem }
  .masthead h1 { font-size: 1.2rem }
}
