.sliders { display: grid; grid-template-columns: auto minmax(0, 1fr) 3.8em; align-items: center; gap: 0.1rem 0.75rem }

.track { width: 100%; min-height: 1.75rem }

.steps { display: flex; grid-column: 2 / -1; gap: 0.5rem }

/* Quick taps are steps, and not a double tap to zoom. */
.steps button { white-space: nowrap; touch-action: manipulation }

.reading { font-weight: 600; font-variant-numeric: tabular-nums; text-align: end; white-space: nowrap }
