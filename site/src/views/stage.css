svg.stage { width: 100cqw; height: 100cqh }

.glow { fill: none; stroke-width: 26; stroke-linecap: round; stroke-linejoin: round; opacity: 0.3 }
.latest { stroke: var(--traveling) }
.selected { stroke: var(--chosen) }
.halted { stroke: var(--halted) }

.piece { outline: none }
.piece[tabindex] { cursor: pointer }
.piece:not([tabindex]) { pointer-events: none }
.piece:is(:hover, :focus-visible) { filter: drop-shadow(0 0 2px var(--chosen)) }

.sketching { touch-action: none }
.sketching .piece { cursor: move }
.drawing { cursor: crosshair }
.drawing .piece { pointer-events: none }
