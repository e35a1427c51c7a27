ul { margin: 0; padding: 0; list-style: none }
li { margin: 0 -0.375rem; padding: 0 0.375rem; border-radius: 4px; animation: write 0.6s }
li:hover { background: #8fd3f444 }

.premise { font-style: italic }
.ruled-out b { text-decoration: line-through 2px #d9402fb0 }
.cut-off { color: #6c675c }
.survivors b { padding: 0 0.2em; background: var(--gold); border-radius: 3px; forced-color-adjust: none }

@keyframes write {
  from { clip-path: inset(0 100% 0 0) }
  to { clip-path: inset(0) }
}
