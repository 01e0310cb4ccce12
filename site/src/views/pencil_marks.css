.marks { pointer-events: none }
.wedge { fill: var(--ink) }
.handle { cursor: crosshair }
.dot { fill: var(--paper); stroke: var(--chosen); stroke-width: 1.6 }
text { fill: var(--chosen); stroke: var(--paper); stroke-width: 3; paint-order: stroke; font-size: 9px; font-weight: 700 }
