.chart { height: clamp(9rem, 25vh, 17rem); padding: 1.25rem 1.75rem 1.75rem 3.25rem }

svg { overflow: visible }

#chart { display: block; width: 100%; height: 100%; cursor: ew-resize; touch-action: pan-y; user-select: none }

/* Each label has a halo, so that it can be read against an arm of its own color. */
text {
  fill: var(--muted-foreground);
  stroke: var(--card);
  stroke-width: 4;
  stroke-linejoin: round;
  paint-order: stroke;
  font-size: 0.72rem;
  font-variant-numeric: tabular-nums;
}
.angle, .flag, .notice { text-anchor: middle }
.length { text-anchor: end; dominant-baseline: central }
.side { fill: var(--verdict) }
.side.righting, .key, .flag.right { text-anchor: end }
.key.left, .flag.left { text-anchor: start }
.notice { font-size: 0.9rem; stroke-width: 8 }
.flag { font-size: 0.8rem; font-weight: 700 }

.grid { stroke: var(--border) }
.axis { stroke: var(--muted-foreground) }

.area { fill: var(--verdict); opacity: 0.18 }
polyline { fill: none; stroke-linejoin: round; vector-effect: non-scaling-stroke }
#earlier-curve { stroke: var(--muted-foreground); stroke-width: 1.5; stroke-dasharray: 5 4 }
.stretch { stroke: var(--steel); stroke-width: 2.25 }
.faded { opacity: 0.35 }

#limit-line { stroke: var(--capsizing); stroke-width: 1.5 }
.limit { fill: var(--capsizing) }

#flooding-line { stroke: var(--flooding); stroke-width: 1.5; stroke-dasharray: 6 3 }
.flood { fill: var(--flooding); text-anchor: start }

.arm { stroke: var(--verdict); stroke-width: 6 }
#dot { fill: var(--verdict); stroke: var(--halo); stroke-width: 2 }

#guess-line { stroke: var(--guess); stroke-width: 2.5; stroke-dasharray: 2 3 }
.guess { fill: var(--guess) }

@media (max-width: 56rem) {
  .chart {
    height: var(--chart-height);
    padding: 1.25rem 1.25rem 1.5rem 2.75rem;
    border-bottom: 1px solid var(--border);
    background: var(--card);
  }
}

@media (max-width: 56rem) and (min-height: 40rem) {
  .chart { position: sticky; top: var(--scene-height); z-index: 1 }
}
