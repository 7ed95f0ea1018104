.plan {
  --line: 3.6px;
  display: block;
  width: 100%;
  cursor: crosshair;
  user-select: none;
}

.markings { fill: none; stroke: #f0d9db; stroke-width: 0.8 }
.markings .blue { stroke: #cfdff1 }

.judges-name {
  fill: white;
  font: 700 15px var(--font-sans);
  letter-spacing: 0.5em;
  text-anchor: middle;
  dominant-baseline: central;
}

.plan.placing { cursor: default }
.plan.can-grab { cursor: grab }
.highlight { fill: none; stroke: var(--highlighter); stroke-width: 26; stroke-linecap: round }
.preview { opacity: 0.45 }
.outline { fill: none; stroke: var(--green-pen); stroke-width: 3 }
.outline.misplaced { stroke: var(--red-pen) }

.joint { fill: #1b21301a }
.joint.start { fill: var(--ink) }
.joint.broken { fill: #c8102e1a; stroke: var(--red-pen); stroke-width: 2.5 }
.joint.gripped { stroke: var(--ink); stroke-width: 2 }

.flag, .skater { fill: var(--ink) }

:is(.flag, .skater) text {
  fill: white;
  font: 700 17px var(--font-sans);
  text-anchor: middle;
  dominant-baseline: central;
}

/* A touch stays with the shape that it began on, and the plan wouldn't hear it once that had gone. */
.plan > :global(*) { pointer-events: none }
