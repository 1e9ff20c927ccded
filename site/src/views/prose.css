p { margin: 0; font: 1.09rem/1.5 var(--font-heading) }

.weight { color: var(--weight) }
.buoyancy { color: var(--buoyancy) }
.lever { color: var(--righting) }
