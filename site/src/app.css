.page { display: grid; grid-template: auto minmax(0, 1fr) / minmax(0, 1fr); height: 100dvh; min-height: 36rem }

header {
  display: flex;
  flex-wrap: wrap;
  align-items: center;
  justify-content: space-between;
  gap: 0 2rem;
  padding: 0 1.75rem;
  border-bottom: 1px solid var(--border);
}

h1 { margin: 0.75rem 0; font-size: 1.25rem }

main { display: grid; grid-template: minmax(0, 1fr) / clamp(21rem, 33vw, 31rem) minmax(0, 1fr) }

.stage {
  display: grid;
  grid-template: minmax(0, 1fr) auto auto auto / minmax(0, 1fr);
  border-left: 1px solid var(--border);
  background: var(--card);
}

.passages { align-self: stretch; border: 0; box-shadow: none }

.reading { min-height: 0; margin: 0; padding: 0 }

article {
  display: flex;
  flex-direction: column;
  gap: 0.9rem;
  height: 100%;
  padding: 1.4rem 1.75rem 1rem;
  overflow-y: auto;
}

/* Whatever gets the focus has to be scrolled clear of the survey's summing-up. */
article:has(:global(#summing-up)) { scroll-padding-block: 3.5rem }

hgroup p { margin: 0; color: var(--muted-foreground); font-size: 0.72rem; letter-spacing: 0.08em; text-transform: uppercase }

h2 { margin: 0; font: 700 1.85rem/1.15 var(--font-heading); outline: none }

footer { display: flex; justify-content: space-between; margin-top: auto; padding-top: 0.25rem }

.finished { width: 0.9em; height: 0.9em; color: var(--righting); stroke-width: 3.5 }

/* On a narrow screen the page scrolls, and the scene and the chart stay in view above the text. */
@media (max-width: 56rem) {
  .page { display: block; height: auto }
  header { padding: 0 1rem }
  h1 { margin-bottom: 0 }
  .passages { width: 100%; justify-content: space-between; gap: 0.5rem; overflow-x: auto }

  main { display: flex; flex-direction: column }
  .stage { display: contents }
  .reading { order: 2; margin-top: 0.5rem; border-top: 1px solid var(--border) }
  article { height: auto; padding: 1rem; overflow: visible }
}

/* Eight tabs don't fit across a phone. */
@media (max-width: 36rem) {
  .passages { display: grid; grid-template-columns: repeat(4, 1fr); gap: 0 }
  .passages :global([role=tab]) { justify-content: center }
}
