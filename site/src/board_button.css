.board-button { cursor: pointer; outline: none; color: var(--sky); -webkit-tap-highlight-color: transparent }

.reach { fill: transparent }
.gap { stroke: var(--sky); stroke-width: 1.5; stroke-dasharray: 5 6; opacity: 0.5 }
path.gap { fill: none }

/* A button has a ring while it has the focus, and while its move is previewed or its change is
   pointed at. The :where lets a hint's gold ring outrank those last two. */
.board-button:focus-visible .reach, :where(.considered, .edit-target:hover) .reach { stroke: currentColor; stroke-width: 3; stroke-dasharray: 7 5; opacity: 1 }

.knob circle { fill: var(--slate); stroke: currentColor; stroke-width: 1.5 }
.knob.removes { color: #ff9d8c }
.sign { stroke: currentColor; stroke-width: 2; stroke-linecap: round }
