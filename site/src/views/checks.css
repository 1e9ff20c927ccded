.checks { flex: none; font-size: 0.8rem }
.checks :global(th), .checks :global(td) { height: auto; padding: 0.25rem 0.3rem }
.checks :global(td:first-child) { white-space: normal }

b, #summing-up { color: var(--capsizing); font-weight: 700 }
b.passed, #summing-up.passed { color: var(--righting) }

#summing-up {
  margin: 0;
  padding: 0.45rem 0.9rem;
  border: 1px solid var(--border);
  border-left: 4px solid;
  border-radius: 6px;
  background: var(--card);
}

small { color: var(--muted-foreground) }
