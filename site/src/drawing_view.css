.drawing { display: grid; grid-template-columns: minmax(0, 1fr) 19rem }
.rink { display: grid; grid-template: auto 1fr auto / minmax(0, 1fr); align-items: start }

.turns { padding: 0.35rem 0.7rem 0.55rem; border-bottom: 1px solid var(--ink) }
.turns p { margin: 0 0 0.25rem }
.keys { display: flex; flex-wrap: wrap; gap: 3px }

.keys button {
  flex: 1 1 auto;
  max-width: 8rem;
  width: auto;
  padding: 0.3rem 0.4rem;
  border: 1px solid var(--rule);
  font-size: 0.8rem;
  text-align: center;
}

.keys button:hover { background: var(--shade) }
.keys button[aria-pressed="true"] { border-color: var(--ink); background: var(--ink); color: white }

.legend {
  display: flex;
  flex-wrap: wrap;
  gap: 0.2rem 1rem;
  align-items: center;
  margin: 0;
  padding: 0.35rem 0.7rem;
  border-top: 1px solid var(--rule);
  font-size: 0.75rem;
}

.line::before {
  content: "";
  display: inline-block;
  width: 1.3rem;
  margin-right: 0.35rem;
  border-top: 3px solid;
  vertical-align: middle;
}

.line.left { color: var(--left-foot) }
.line.right { color: var(--right-foot) }
.line.backward::before { border-top-style: dashed }
.hint { margin-left: auto; color: var(--faint-ink) }

@media (max-width: 62rem) {
  .drawing { grid-template-columns: minmax(0, 1fr) }
}
