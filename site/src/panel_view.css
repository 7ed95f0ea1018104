.rule { stroke: var(--ink); stroke-width: 1.5 }
.lead { stroke: var(--ink); stroke-width: 2; stroke-dasharray: 2 5 }
.way-in, .entry { fill: var(--ink) }
.whole { fill: none; stroke: #a4a9b4; stroke-width: 1.5 }
.stretch { fill: none; stroke: var(--ink); stroke-width: 3.5; stroke-linecap: round }

/* On the cover a 2 m lobe is 14.4 long, so this puts a gap at its middle, clear of any dots. */
.dashed { stroke-dasharray: 5 4; stroke-linecap: butt }
