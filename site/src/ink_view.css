/* A drawing may set --line, the width of a lobe in its own units. */
.ink {
  fill: none;
  stroke: currentColor;
  stroke-width: var(--line);
  stroke-linecap: round;
  stroke-linejoin: round;
}

.left { color: var(--left-foot) }
.right { color: var(--right-foot) }
.backward .lobe { stroke-dasharray: calc(var(--line) * 2) calc(var(--line) * 2.2) }
.arrow { fill: currentColor; stroke: none }
.mark { stroke-width: calc(var(--line) * 0.8) }
.mark.broken { stroke: var(--red-pen) }

.leader, .leader-end { fill: none; stroke: var(--ink); stroke-width: calc(var(--line) / 3) }
.for-left_edge { stroke: var(--left-foot) }
.for-right_edge { stroke: var(--right-foot) }
.for-broken_turn { stroke: var(--red-pen) }

.boards { fill: var(--ice); stroke: var(--ink) }
.judges { fill: var(--ink) }

text {
  fill: var(--ink);
  font-family: var(--font-typed);
  white-space: pre;
  text-rendering: geometricPrecision;
  pointer-events: none;
}

.left_edge { fill: var(--left-foot); font-weight: 700 }
.right_edge { fill: var(--right-foot); font-weight: 700 }
.turn { font-style: italic }
.broken_turn, .broken_seam { fill: var(--red-pen); font-weight: 700 }
.note { fill: #414757 }
.heading, .bold { font-weight: 700 }
