.board { display: block; width: 100%; user-select: none; outline: none }
.board text { text-anchor: middle; dominant-baseline: central }

.lane-0 { --lane: #a9e3a0 }
.lane-1 { --lane: #f1f0e4 }
.lane-2 { --lane: #f7b6cf }
.lane-3 { --lane: #a5d8f3 }

.lane rect { fill: var(--lane); opacity: 0.035 }
.lane:nth-of-type(odd) rect { opacity: 0.07 }
.lane text { fill: var(--lane); font-size: 11.5px; font-weight: 700; letter-spacing: 0.06em; text-transform: uppercase; opacity: 0.85 }

.lane text.small { font-size: 10px }

.rule { stroke: var(--chalk); opacity: 0.1 }
.rule.weekend { stroke-width: 3; opacity: 0.25 }
.day { fill: var(--chalk); font: italic 19px var(--font-heading) }
.day.small { font-size: 12.5px }

.route { fill: none; stroke: #8fa69d; stroke-width: 2.5; stroke-linecap: round; transition: stroke 0.3s, stroke-width 0.3s }
.route-longest { stroke: var(--chalk); stroke-width: 5 }
.route-traced { stroke: #ff9d8c; stroke-width: 4.5; stroke-dasharray: 7 9; animation: march 0.6s linear infinite }
.route-unused { stroke: #5b756c; stroke-dasharray: 2 7 }
.route-closed { stroke: #d9705f; stroke-dasharray: 2 7 }

.no-entry circle { fill: var(--red); stroke: var(--slate); stroke-width: 2; animation: pop 0.4s }
.no-entry path { stroke: white; stroke-width: 3.5; stroke-linecap: round }

.stop-card { color: var(--lane); animation: pop 0.4s; transition: opacity 0.3s }
.paper { fill: #24423b; stroke: var(--lane); stroke-width: 1.5; transition: fill 0.3s, stroke 0.3s }
.name { fill: currentColor; font-size: 13.5px; font-weight: 600 }

.stop-card:not(.is-stop, .is-unused) { color: var(--ink) }
:is(.is-doomed, .is-cut_off, .is-standing, .is-accused) .paper { fill: var(--paper); stroke: var(--paper) }
:is(.is-safe, .is-surprise) .paper { fill: var(--gold); stroke: #ffe9a8; filter: drop-shadow(0 0 7px #ffcf4d88) }
.is-unused, .is-cut_off { opacity: 0.38 }
.is-unused .paper { stroke-dasharray: 4 4 }

.step-number circle { fill: var(--ink); stroke: var(--paper); stroke-width: 2 }
.step-number text { fill: var(--paper); font-size: 15px; font-weight: 700 }
.is-safe .step-number circle { stroke: var(--gold) }
.is-safe .step-number text { fill: var(--gold) }

.is-accused .paper { stroke: #ff6b57; stroke-width: 5; animation: tremble 0.35s infinite alternate }
:is(.is-accused, .is-struck) .step-number circle { fill: var(--red) }
.is-struck .paper { fill: #a9b0a4; stroke: #a9b0a4 }
.strike { fill: none; stroke: var(--red); stroke-width: 4; stroke-linecap: round; stroke-dasharray: 1; opacity: 0.7; animation: strike 0.6s ease-out }

.stamp { translate: 0 -35px; rotate: -7deg; animation: stamp 0.45s ease-in }
.stamp rect { fill: var(--red); stroke: var(--paper); stroke-width: 1.5 }
.stamp text { fill: white; font-size: 12px; font-weight: 800 }

@keyframes march { to { stroke-dashoffset: -16 } }
@keyframes tremble { from { rotate: -3deg } to { rotate: 3deg } }
@keyframes strike { from { stroke-dashoffset: 1 } }
@keyframes stamp { from { scale: 3; opacity: 0 } }

@keyframes pop {
  from { scale: 0.4; opacity: 0 }
  60% { scale: 1.12 }
}
