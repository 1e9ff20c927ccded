.goals {
  display: grid;
  gap: 0.45rem;
  margin: 0;
  padding: 0.75rem 0.9rem;
  border: 1px solid var(--border);
  border-radius: 6px;
  background: var(--card);
  list-style: none;
}

li { display: grid; grid-template-columns: auto 1fr; gap: 0.55rem; margin: 0; font-weight: 600; line-height: 1.35 }
li :global(svg) { width: 1.2rem; height: 1.2rem; color: var(--guess) }
.done, .done :global(svg) { color: var(--righting) }
