.controls { border-bottom: 1px solid var(--ink) }
.controls .primary { margin-top: 0.3rem }
.measure { font-family: var(--font-typed) }

@media screen {
  .sheets { display: grid; gap: 1.25rem; padding: 1.25rem min(3rem, 3%); overflow-x: auto; background: var(--shade) }
}

@media print {
  .controls { display: none }
}
