.editor { grid-template-columns: 19rem minmax(0, 1fr); align-items: start }

.settings { display: grid; grid-template-columns: repeat(2, minmax(0, 1fr)); align-items: end; gap: 0.75rem; padding: 1rem; background: var(--desk); border-radius: 12px; box-shadow: 0 1px 4px #0002 }
.settings > * { margin: 0 }
.settings h2 { grid-column: 1 / -1; font-size: 1.375rem; outline: none }
.title { grid-column: span 2 }
.setback { flex-basis: 100%; font-weight: 600 }

@media (max-width: 64rem) {
  .editor { grid-template-columns: minmax(0, 1fr); gap: 0.5rem }
  .settings { grid-template-columns: repeat(4, minmax(0, 1fr)); gap: 0.5rem; padding: 0.625rem }
}

@media (max-width: 36rem) {
  .settings { grid-template-columns: repeat(2, minmax(0, 1fr)) }
}
