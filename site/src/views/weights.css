.weights { display: grid; grid-template-columns: 1fr 1fr; align-items: end; gap: 0.6rem 1.5rem; font-size: 0.85rem }

.bar { position: relative; display: flex; grid-column: 1 / -1; height: 1.1rem }
.capacity { position: absolute; inset: 0 auto 0 0; border-radius: 2px; outline: 2px solid var(--buoyancy) }

/* A seam parts each piece from the last. One that's too thin to see borrows room from the others. */
.pieces { display: flex }
.pieces span + span { min-width: 4px; border-left: 2px solid var(--card) }

.part-hull { background: light-dark(#8ea2b1, #71849a) }
.part-ballast { background: var(--ballast) }
.part-water { background: var(--tank) }
.part-cargo { background: var(--cargo) }
.swatch { display: inline-block; width: 0.7em; height: 0.7em; margin-right: 0.45em; border-radius: 2px }

dl { display: block; margin: 0 }
dl div { display: flex; justify-content: space-between; gap: 0.5rem }
dt { color: inherit; font: inherit }
dd { margin: 0; font-variant-numeric: tabular-nums; white-space: nowrap }

.total { margin-top: 0.15rem; padding-top: 0.15rem; border-top: 1px solid; font-weight: 700 }
#items .total { color: var(--weight) }
#displacement .total { color: var(--buoyancy) }
#displacement .over { color: var(--capsizing) }
