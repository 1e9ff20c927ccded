.quiz {
  display: grid;
  gap: 0.4rem;
  padding: 0.85rem 1rem;
  border: 1px solid var(--border);
  border-left: 4px solid var(--guess);
  border-radius: 6px;
  background: var(--card);
  outline: none;
}

.quiz.close { border-left-color: var(--righting) }
#result { gap: 0.1rem }

label { font-size: 1rem; font-weight: 700 }
small { color: var(--muted-foreground) }
button { justify-self: start; margin-top: 0.3rem }

.guess { display: flex; align-items: center; gap: 0.75rem }
.track { flex: 1; min-width: 0; accent-color: var(--guess) }
.guess strong { width: 2.4em; color: var(--guess); font-size: 1.25rem; text-align: end }
