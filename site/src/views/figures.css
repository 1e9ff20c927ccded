.figures {
  display: grid;
  grid-template-columns: repeat(4, 1fr);
  gap: 0 1rem;
  margin: 0;
  padding: 0.6rem 1.25rem 0;
  white-space: nowrap;
}

dt { color: var(--muted-foreground); font-size: 0.75rem }
dd { margin: 0; font-size: 1.05rem; font-weight: 600; font-variant-numeric: tabular-nums }

@media (max-width: 56rem) {
  .figures { order: 1 }
}

@media (max-width: 34rem) {
  .figures { grid-template-columns: repeat(4, auto); justify-content: space-between; gap: 0 0.4rem; padding-inline: 1rem }
  dt span { display: none }
  .figures div { display: grid; align-content: end }
  dt { font-size: 0.7rem; white-space: normal }
  dd { font-size: 0.8rem }
}
