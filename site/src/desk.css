.hinted { outline: 3px solid var(--gold); outline-offset: 1px }
.rehearsal { color: light-dark(#b5321f, #ff8f7d); font-style: italic }

.result {
  display: inline-block;
  margin-left: 0.375rem;
  padding: 0.1em 0.6em;
  color: var(--ink);
  background: var(--gold);
  border-radius: 1em;
  font: 700 0.9375rem var(--font-sans);
  vertical-align: 0.15em;
  forced-color-adjust: none;
}

.result.lost { color: var(--foreground); background: var(--muted) }
