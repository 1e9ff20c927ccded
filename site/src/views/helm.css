.helm {
  display: flex;
  align-items: center;
  gap: 0.75rem;
  padding: 0.5rem 1.25rem;
  border-bottom: 1px solid var(--border);
}

.helm:focus-visible { outline: 2px solid var(--ring); outline-offset: -3px }

.track { flex: 1; min-width: 0 }
button { white-space: nowrap }
span { width: 7.5em; font-size: 0.875rem; font-variant-numeric: tabular-nums }

@media (max-width: 56rem) {
  .helm { order: 1 }
}

@media (max-width: 34rem) {
  .helm { flex-wrap: wrap; gap: 0 0.5rem; padding: 0.25rem 1rem 0.5rem }
  .track { flex-basis: calc(100% - 4rem) }
  span { flex: 1 0 auto }
}
