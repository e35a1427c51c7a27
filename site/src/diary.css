ul, ol { margin: 0; padding: 0 }
li { margin: 0 }
.key li { display: flex; align-items: center; gap: 0.5rem }
.moves { list-style: decimal }
.moves li::marker { color: #6c675c; font-size: 12px; content: counter(list-item) "\2003\2002" }
.moves b { font-weight: 600 }

.swatch { flex: none; width: 20px; height: 17px; border-radius: 4px; font: 700 11px / 14px var(--font-sans); text-align: center }
.date { background: white; border: 1.5px solid #8a8372 }
.safe { background: var(--gold); border-color: #b9860b }
.stop { background: var(--slate) }
.run { background: linear-gradient(var(--slate) 6px, var(--chalk) 0 11px, var(--slate) 0) }

/* The marks match the board in any theme, and slate needs an edge on black. */
@media (forced-colors: active) {
  .swatch { forced-color-adjust: none; outline: 1px solid CanvasText }
}
