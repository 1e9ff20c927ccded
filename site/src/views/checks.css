.checks { flex: none; font-size: 0.8rem }
.checks :global(th), .checks :global(td) { height: auto; padding: 0.25rem 0.3rem }
.checks :global(td:first-child) { white-space: normal }

b, #summing-up { color: var(--capsizing); font-weight: 700 }
b.passed, #summing-up.passed { color: var(--righting) }

#summing-up {
  margin: 0;
  padding: 0.45rem 0.9rem;
  border: 1px solid var(--border);
  border-left: 4px solid;
  border-radius: 6px;
  background: var(--card);
}

small { color: var(--muted-foreground) }

/* The Yard's sliders fill the column, so the summing-up stays at its edge when the list is out of
   sight. The insets take in the article's padding. */
@media not (max-width: 56rem) {
  #summing-up { position: sticky; top: -1.4rem; bottom: -1rem; z-index: 2; box-shadow: 0 0 0.6rem #0003 }
}
