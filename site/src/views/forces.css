.hatch { stroke: var(--buoyancy); stroke-width: 1; opacity: 0.25 }
.wash { fill: var(--buoyancy); opacity: 0.14 }

.weight { --force: var(--weight) }
.buoyancy { --force: var(--buoyancy) }
.arrow, .center, .tag { fill: var(--force); stroke: var(--halo); stroke-width: 1.6; paint-order: stroke }
text { fill: var(--halo); font-weight: 700; text-anchor: middle; dominant-baseline: central }
.letter { font-size: 9.5px }
.tie { stroke: var(--force); stroke-width: 1.5 }

/* A center can pass over a knob, which still has to be grabbed. */
.center, .letter, .tie { pointer-events: none }

.label { font-size: 11.5px }

.plumb-line { stroke: var(--force); stroke-width: 1.2; stroke-dasharray: 3 2.5 }
#gap { stroke: var(--verdict); stroke-width: 6 }

#trail { fill: none; stroke: var(--buoyancy); stroke-width: 2; stroke-linecap: round; opacity: 0.6 }
.trail-start { fill: var(--halo); stroke: var(--buoyancy); stroke-width: 1.3 }

@media (max-width: 34rem) {
  .tag, .label { scale: 1.35 }
}
