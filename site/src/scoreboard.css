/* No width here depends on the figures, or a preview could wrap a line and so move the board. */
.scoreboard { display: grid; grid-template-columns: minmax(0, 1fr) auto minmax(0, 1fr); align-items: center; gap: 0.5rem 1rem; margin: 0 0.375rem 0.75rem }

.player { display: flex; align-items: center; gap: 0.875rem }
.player.class { flex-direction: row-reverse; text-align: right }
.nameplate { flex: 1 0 6.25rem; min-width: 0; display: grid; justify-items: start; line-height: 1.3 }
.class .nameplate { justify-items: end }
.nameplate b { font: 700 1.25rem var(--font-heading) }
.has-turn { text-decoration: underline 3px #e5a912; text-underline-offset: 3px; margin-bottom: 0 }
small { color: var(--muted-foreground); font-size: 0.8125rem }
.supply, .count { white-space: nowrap }

.tally { display: grid; grid-template-columns: minmax(0, 8.5rem) 9.5rem; align-items: center; gap: 3px 0.75rem }
.round { grid-column: 1 / -1; text-align: center; font-weight: 700; letter-spacing: 0.08em; text-transform: uppercase }
.pips { display: flex; justify-content: end; gap: 3px; height: 22px }
.pips i { width: min(22px, (100% + 3px) / var(--pips) - 3px); animation: arrive 0.3s; forced-color-adjust: none }
.date { background: var(--paper); border: 1.5px solid #8a8372; border-radius: 4px; transition: background 0.3s }
.date.safe { background: var(--gold); border-color: #b9860b }
.step { color: white; background: #c5392a; border-radius: 50%; font: 700 13px / 22px var(--font-sans); text-align: center }

@keyframes arrive { from { scale: 0 } }

@media (max-width: 44rem) {
  .scoreboard { grid-template-columns: repeat(2, minmax(0, 1fr)); gap: 0.25rem; margin-bottom: 0.5rem }
  .player { gap: 0.625rem; --portrait-size: 3.25rem }
  .nameplate { flex-basis: 5.75rem; font-size: 0.8125rem; line-height: 1.2 }
  .nameplate b { font-size: 1.0625rem }
  .tally { grid-area: 2 / 1 / 3 / 3; justify-self: center }
}
