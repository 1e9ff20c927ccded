@import "stet/look";

@palette { color: #14608f; gray: warm }

:root {
  --font-heading: "Iowan Old Style", "Palatino Linotype", Palatino, Charter, Georgia, "Liberation Serif", serif;

  --card: light-dark(#fff, #171e28);
  --border: light-dark(#e4dfd5, #2b3442);

  /* Each of these means the same thing in the scene, the chart and the text. */
  --weight: light-dark(#6b3fb0, #c9adff);
  --buoyancy: light-dark(#0b5fc0, #7cc0ff);
  --righting: light-dark(#0b7d4b, #52d69a);
  --capsizing: light-dark(#c72f2a, #ff8a7d);
  --guess: light-dark(#a35a00, #ffbf5e);
  --flooding: light-dark(#b0257c, #ff8fd0);
  --steel: light-dark(#22384a, #c7d4e0);
  --cargo: light-dark(#f2bd5a, #d9a340);
  --tank: light-dark(#19b5ab, #22c4b9);
  --ballast: light-dark(#8c4a35, #b9735b);
  --halo: light-dark(#fff, #101a26);
}

/* A swipe down from the top would otherwise reload the page on a phone, and lose every ship. */
:root { overscroll-behavior-y: contain }

body { margin: 0; background: light-dark(#faf6ee, #14181d) }

.righting { --verdict: var(--righting) }
.capsizing, .sinking { --verdict: var(--capsizing) }
.balanced { --verdict: var(--steel) }

@media (max-width: 56rem) {
  :root { --scene-height: clamp(15rem, 36svh, 26rem); --chart-height: 8.25rem }
}

/* Whatever gets the focus has to be scrolled clear of the pictures that are stuck to the top. */
@media (max-width: 56rem) and (min-height: 40rem) {
  :root { scroll-padding-top: calc(var(--scene-height) + var(--chart-height) + 2.5rem) }
}
