.working { padding: 0.55rem 0; border-top: 1px solid var(--border) }
p { display: flex; justify-content: space-between; gap: 1rem; margin: 0 }
b { white-space: nowrap }
small { color: var(--muted-foreground) }

.shares { font-size: 0.82rem }
.stretch .shares { flex-wrap: wrap; row-gap: 0 }
.shares b { color: var(--carried) }
.shares span:last-child { text-align: end }

svg { display: block; width: 100%; max-height: 3rem; margin: 0.15rem 0; overflow: visible }
line { stroke: var(--timber-edge); stroke-width: 3; stroke-linecap: round }
circle { fill: var(--traveling); stroke: var(--on-traveling); stroke-width: 0.8 }
path { fill: var(--flow) }
text { font-size: 10px; fill: var(--muted-foreground) }
