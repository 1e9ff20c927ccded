.hint { color: var(--guess); font-size: 13px; pointer-events: none; animation: beckon 1.3s ease-in-out infinite alternate }

path { fill: none; stroke: currentColor; stroke-width: 2; stroke-linecap: round; stroke-linejoin: round }
text { fill: currentColor; font-weight: 700 }

@keyframes beckon {
  to { rotate: 3deg }
}

@media (prefers-reduced-motion: reduce) {
  .hint { animation: none }
}
