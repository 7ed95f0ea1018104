.controls { border-bottom: 1px solid var(--ink) }
.controls .primary { margin-top: 0.3rem }
.measure { font-family: var(--font-typed) }
.controls > .box { flex: 1 1 19rem }
.controls > .checks { flex-grow: 6 }
.checks ul { margin: 0; padding: 0.3rem 0 0; font-size: 0.9rem; list-style: none }
.passed { color: var(--green-pen); font-weight: 700 }
.fault { color: var(--red-pen); font-weight: 700 }

@media screen {
  .sheets {
    display: grid;
    gap: 1.25rem;
    padding: 1.25rem min(3rem, 3%);
    overflow-x: auto;
    background: var(--shade);
  }
}

@media print {
  .controls { display: none }
}
