svg { display: block; width: 100%; background: var(--paper); user-select: none }

.earth { fill: var(--earth) }
.ground { stroke: var(--timber-edge); stroke-width: 0.7; opacity: 0.6 }
.rule { stroke: var(--ink); stroke-width: 0.4; opacity: 0.06 }
.rule.major { opacity: 0.15 }
.tick { font-size: 7px; fill: var(--muted-foreground) }

.figure { --body: var(--timber); --edge: var(--timber-edge); --thickness: 5px }
.figure.girder { --body: var(--heartwood); --thickness: 10.5px }
.figure.post { --thickness: 4px }
.figure.wall { --body: var(--plaster); --thickness: 8px }
.figure.footing, .figure.heavy_thing { --body: var(--stone); --edge: var(--settled) }
.figure.proposed { --body: var(--fresh); --edge: var(--chosen) }

.figure polyline { fill: none }
.figure:not(.post, .wall, .girder, .removed) polyline { stroke-linecap: square }
.figure rect { fill: var(--body); stroke: var(--edge); stroke-width: 0.8 }
.edge { stroke: var(--edge); stroke-width: calc(var(--thickness) + 1.5px) }
.body { stroke: var(--body); stroke-width: var(--thickness) }

/* This is never seen. It makes a thin member easier to point at. */
.reach { fill: transparent }

.removed .edge { stroke: var(--muted-foreground); stroke-dasharray: 1 3; opacity: 0.6 }
.removed .body { stroke: none }
.figure.removed rect { fill: transparent; stroke: var(--muted-foreground); stroke-dasharray: 2 2 }
