.scene { position: relative; overflow: hidden; min-height: 0 }

svg { position: absolute; inset: 0; width: 100%; height: 100%; user-select: none }

.waterline { stroke: light-dark(#1f6f9c, #7fb8dc); stroke-width: 1; opacity: 0.7 }

.verdict {
  position: absolute;
  inset: 1rem auto auto 1.25rem;
  display: grid;
  max-width: 15rem;
  font-size: 0.875rem;
  font-variant-numeric: tabular-nums;
  line-height: 1.3;
  pointer-events: none;
}

.verdict strong { color: var(--verdict); font: 700 1.75rem/1.2 var(--font-heading) }
