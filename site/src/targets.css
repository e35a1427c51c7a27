.target { cursor: pointer; outline: none; color: var(--sky); -webkit-tap-highlight-color: transparent }
.target.refused { cursor: not-allowed; color: #8fa69d }

.reach { fill: transparent }
.gap { stroke: currentColor; stroke-width: 1.5; stroke-dasharray: 5 6; opacity: 0.5 }
.fork { opacity: 0.7 }
.knob { fill: var(--slate); stroke: currentColor; stroke-width: 1.5 }
.pin path { stroke: currentColor; stroke-width: 2; stroke-linecap: round }

/* The board previews the move, so its button gets out of the way. */
.considered:not(.refused) :is(.fork, .pin, .knob, .tool) { opacity: 0 }
.considered .reach, .target:focus-visible .reach { stroke: currentColor; stroke-width: 3; stroke-dasharray: 7 5; opacity: 1 }

.hinted .reach { stroke: var(--gold); stroke-width: 4; stroke-dasharray: none; opacity: 1; animation: beckon 0.7s infinite alternate }

@keyframes beckon { to { scale: 1.15 } }

.ripple { fill: none; stroke: var(--chalk); stroke-width: 3; opacity: 0; pointer-events: none; animation: ripple 0.9s ease-out 2 }

@keyframes ripple { from { scale: 0.3; opacity: 0.9 } }
