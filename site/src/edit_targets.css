.edit-target { cursor: pointer; outline: none; color: var(--sky); -webkit-tap-highlight-color: transparent }

.reach { fill: transparent }
.gap { stroke: var(--sky); stroke-width: 1.5; stroke-dasharray: 5 6; opacity: 0.5 }
path.gap { fill: none }
.edit-target:is(:hover, :focus-visible) .reach { stroke: currentColor; stroke-width: 3; stroke-dasharray: 7 5; opacity: 1 }

.knob { stroke: currentColor; stroke-width: 2; stroke-linecap: round }
.knob circle { fill: var(--slate); stroke-width: 1.5 }
.knob.removes { color: #ff9d8c }
