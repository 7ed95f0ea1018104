.sheet { display: block; margin-inline: auto; break-inside: avoid }
.sheet + .sheet { break-before: page }

/* On paper, a sheet has the width and height in millimeters that it gives itself. */
@media screen {
  .sheet {
    width: 100%;
    min-width: 40rem;
    height: auto;
    padding: 3%;
    background: white;
    box-shadow: 0 1px 6px #1b213040;
  }
}

text { fill: var(--ink) }
text.title { font: 700 58px var(--font-heading); letter-spacing: 0.04em }
text.caption { fill: var(--faint-ink); font: 700 22px var(--font-sans) }
.words { font: 31px var(--font-sans) }
.centered { text-anchor: middle }
.to-right { text-anchor: end }

.ruled, .cut, .fold, .key, .seat { fill: none; stroke: var(--ink); stroke-width: 2 }
.cut { stroke-width: 4 }
.fold, .key { stroke-dasharray: 14 12 }
.mountain { stroke-dasharray: 34 9 4 9 }
.seat { stroke: var(--rule) }
.band { fill: white }
.shaded { fill: #e3e5ea }
