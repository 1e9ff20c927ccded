.scene { position: relative; overflow: hidden; min-height: 0 }

#scene {
  position: absolute;
  inset: 0;
  width: 100%;
  height: 100%;
  cursor: grab;
  touch-action: none;
  user-select: none;
}

#scene.dragging { cursor: grabbing }

.waterline { stroke: light-dark(#1f6f9c, #7fb8dc); stroke-width: 1; opacity: 0.7 }

.verdict {
  position: absolute;
  inset: 1rem auto auto 1.25rem;
  display: grid;
  max-width: 15rem;
  font-size: 0.875rem;
  font-variant-numeric: tabular-nums;
  line-height: 1.3;
  pointer-events: none;
}

.verdict strong {
  display: flex;
  align-items: center;
  gap: 0.3em;
  color: var(--verdict);
  font: 700 1.9em/1.2 var(--font-heading);
}

#scene.sunk { --interior: light-dark(#cfe0ea, #1c3650); cursor: default }
.sunk .aboard { translate: 0 22px; transition: translate 2.5s ease-in-out }
