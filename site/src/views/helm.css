.helm {
  display: flex;
  align-items: center;
  gap: 0.75rem;
  padding: 0.5rem 1.25rem;
  border-bottom: 1px solid var(--border);
}

input { flex: 1; min-width: 0 }
button { white-space: nowrap }
span { width: 7.5em; font-size: 0.875rem; font-variant-numeric: tabular-nums }
