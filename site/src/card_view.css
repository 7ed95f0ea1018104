.controls { border-bottom: 1px solid var(--ink) }
.controls .primary { margin-top: 0.3rem }
.measure { font-family: var(--font-typed) }
.controls > .box { flex: 1 1 19rem }
.controls > .checks { flex-grow: 6 }
.controls ul { margin: 0; padding: 0.3rem 0 0; font-size: 0.9rem; list-style: none }
.passed { color: var(--green-pen); font-weight: 700 }
.fault { color: var(--red-pen); font-weight: 700 }

.controls > .rewordings { flex-basis: 100% }
.rewordings q { font-family: var(--font-typed); overflow-wrap: anywhere }

.rewordings li {
  display: grid;
  grid-template-columns: 11rem 1fr 1fr auto;
  gap: 0.1rem 1rem;
  align-items: baseline;
  padding-block: 0.3rem;
  border-top: 1px solid var(--rule);
}

@media (max-width: 45rem) {
  .rewordings li { grid-template-columns: 1fr }
}

@media screen {
  .sheets {
    display: grid;
    gap: 1.25rem;
    padding: 1.25rem min(3rem, 3%);
    overflow-x: auto;
    background: var(--shade);
  }
}

@media print {
  .controls { display: none }
}
