.zenith { stop-color: light-dark(#c9e3f0, #0d1a2b) }
.horizon { stop-color: light-dark(#fdf3df, #2c3d55) }
.shallows { stop-color: light-dark(#5eaccb, #174866); stop-opacity: 0.82 }
.deeps { stop-color: light-dark(#17557e, #07192b); stop-opacity: 0.92 }
.cloud { fill: light-dark(#ffffffcc, #ffffff14) }
.land { fill: light-dark(#b9cdd0, #1b2b3f) }
.ripple { fill: none; stroke: #ffffff30; stroke-width: 1.2; stroke-linecap: round }

.bubble { fill: #ffffff40; stroke: #fff; opacity: 0; animation: rise 2.25s ease-in infinite }

@keyframes rise {
  40% { opacity: 0.9 }
  to { translate: 0 -58px }
}

@media (prefers-reduced-motion: reduce) {
  .bubble { animation: none }
}
