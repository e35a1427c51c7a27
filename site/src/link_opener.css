.refused-link { display: flex; align-items: center; gap: 0.75rem; margin-bottom: 0.75rem; padding: 0.5rem 0.75rem; background: var(--desk); border: 2px solid var(--red); border-radius: 12px }
p { flex: 1; margin: 0 }
