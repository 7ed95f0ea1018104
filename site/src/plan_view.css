.plan {
  --line: 3.6px;
  display: block;
  width: 100%;
  user-select: none;
}

.markings { fill: none; stroke: #f0d9db; stroke-width: 0.8 }
.markings .blue { stroke: #cfdff1 }

.judges-name {
  fill: white;
  font: 700 15px var(--font-sans);
  letter-spacing: 0.5em;
  text-anchor: middle;
  dominant-baseline: central;
}
