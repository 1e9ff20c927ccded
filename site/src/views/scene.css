.scene { position: relative; overflow: hidden; min-height: 0; scroll-margin-block: 0.25rem }

#scene {
  position: absolute;
  inset: 0;
  width: 100%;
  height: 100%;
  cursor: grab;
  touch-action: none;
  user-select: none;
}

#scene.dragging { cursor: grabbing }

.waterline { stroke: light-dark(#1f6f9c, #7fb8dc); stroke-width: 1; opacity: 0.7 }

.verdict {
  position: absolute;
  inset: 1rem auto auto 1.25rem;
  display: grid;
  max-width: min(16rem, 32%);
  font-size: 0.875rem;
  font-variant-numeric: tabular-nums;
  line-height: 1.3;
  pointer-events: none;
}

.verdict strong {
  display: flex;
  align-items: center;
  gap: 0.3em;
  color: var(--verdict);
  font: 700 1.9em/1.2 var(--font-heading);
}

/* It has a backing, since the sea can rise behind it when the camera looks down. */
#warning { margin-top: 0.3em; padding: 0.25em 0.5em; border-radius: 6px; background: var(--card); color: var(--flooding) }

#scene.sunk { --interior: light-dark(#cfe0ea, #1c3650); cursor: default }
.sunk .aboard { translate: 0 22px; transition: translate 2.5s ease-in-out }

@media (max-width: 56rem) {
  .scene { --strip: 2rem; height: var(--scene-height); background: var(--card) }

  /* There's no room for the verdict in the sky, so it has a strip of its own. */
  #scene { top: var(--strip); height: calc(100% - var(--strip)) }

  /* The warning's line is kept for it, so that the ship doesn't jump under the hand. */
  .scene.vented { --strip: 3rem }
  #warning { position: absolute; inset: 100% 0 auto; margin: 0; padding: 0; text-align: center }

  .verdict {
    inset: 0 0 auto;
    display: flex;
    align-items: center;
    justify-content: space-between;
    gap: 0.5rem;
    max-width: none;
    height: 2rem;
    padding: 0 1rem;
    font-size: 0.72rem;
    line-height: 1.1;
    text-align: end;
  }

  .verdict strong { font-size: 1.15rem }
}

@media (max-width: 56rem) and (min-height: 40rem) {
  .scene { position: sticky; top: 0; z-index: 1 }
}
