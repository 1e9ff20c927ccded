.page { display: grid; grid-template: auto minmax(0, 1fr) / minmax(0, 1fr); height: 100dvh }

header {
  display: flex;
  flex-wrap: wrap;
  align-items: center;
  justify-content: space-between;
  gap: 0 2rem;
  padding: 0 1.75rem;
  border-bottom: 1px solid var(--border);
}

h1 { margin: 0.75rem 0; font-size: 1.25rem }

main { display: grid; grid-template: minmax(0, 1fr) / clamp(21rem, 33vw, 31rem) minmax(0, 1fr) }

.stage {
  display: grid;
  grid-template: minmax(0, 1fr) auto auto auto / minmax(0, 1fr);
  border-left: 1px solid var(--border);
  background: var(--card);
}
