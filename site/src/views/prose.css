p { margin: 0; font: 1.09rem/1.5 var(--font-heading) }

.weight { color: var(--weight) }
.buoyancy { color: var(--buoyancy) }
.lever { color: var(--righting) }

details { color: var(--muted-foreground) }
details small { display: block; padding-top: 0.3rem }

.switches { display: flex; gap: 1.75rem }
