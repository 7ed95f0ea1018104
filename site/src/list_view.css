.steps { margin: 0; width: 100%; border: 0; background: none; --row-background: var(--paper) }
.steps :global(td) { height: auto; padding-block: 0.15rem; border-bottom: 1px solid var(--rule) }
.steps :global(:is(td, th) + :is(td, th)) { border-left: 1px solid var(--rule) }

.steps :global(th) {
  height: 1.9rem;
  padding-block: 0;
  background: var(--paper);
  color: var(--faint-ink);
  font: 700 0.66rem/1rem var(--font-sans);
  letter-spacing: 0.08em;
  text-align: left;
  text-transform: uppercase;
}

.opens-panel :global(td) { box-shadow: inset 0 1px var(--ink) }
.chosen { --row-background: #fff7cf }

.cell { display: flex; gap: 0.6rem; align-items: center; white-space: nowrap }
.cell :global(input.typed) { min-width: 0; font-size: 0.9rem }
.cell select.typed { flex: none; width: 3.2rem }
.cell small, .step-number { color: var(--faint-ink) }
.step-number { min-width: 1.1rem; text-align: right }

.panel-number {
  flex: none;
  width: 1.3rem;
  background: var(--ink);
  color: white;
  font-weight: 700;
  text-align: center;
}

.wrong { color: var(--red-pen) }

.phrasing { display: grid; grid-template-columns: minmax(0, 1fr) 19rem }
.aside { border-left: 1px solid var(--ink) }
figure { position: sticky; top: 0; max-width: 19rem; margin: 0 auto; padding: 0.45rem 1rem 1rem }
figure p { margin: 0 0 0.4rem; color: var(--faint-ink); font-size: 0.75rem }

.close-up {
  display: block;
  width: 100%;
  margin-block: 0.45rem;
  border: 1px solid var(--ink);
  background: white;
}

@media (max-width: 70rem) {
  .phrasing { grid-template-columns: minmax(0, 1fr) }
  .aside { border-left: 0 }
}

/* On a phone each step takes two lines, which leaves more room to write than the table's cards do. */
@media (max-width: 45rem) {
  .steps :global(:is(table, thead, tbody)) { display: block; width: 100%; min-width: 0 }

  .steps :global(tr) {
    display: grid;
    grid-auto-flow: column;
    grid-template: auto auto / 50% 50%;
    border-bottom: 1px solid var(--rule);
  }

  .steps :global(tr > :is(td, th):nth-child(n)) {
    display: block;
    height: auto;
    min-width: 0;
    padding: 0.2rem 0.3rem;
    border: 0;
    box-shadow: none;
    align-content: center;
  }

  .steps .opens-panel { border-top: 1px solid var(--ink) }
  .cell :global(input.typed) { font-size: 0.8rem }
}
