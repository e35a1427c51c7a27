.target.refused { cursor: not-allowed; color: #8fa69d }

.fork { opacity: 0.7 }

/* The board previews the move, so its button gets out of the way. */
.considered:not(.refused) :is(.fork, :global(.knob)) { opacity: 0 }

.hinted :global(.reach) { stroke: var(--gold); stroke-width: 4; stroke-dasharray: none; opacity: 1; animation: beckon 0.7s infinite alternate }

@keyframes beckon { to { scale: 1.15 } }

.ripple { fill: none; stroke: var(--chalk); stroke-width: 3; opacity: 0; pointer-events: none; animation: ripple 0.9s ease-out 2 }

@keyframes ripple { from { scale: 0.3; opacity: 0.9 } }
