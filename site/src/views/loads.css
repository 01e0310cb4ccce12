.loads { pointer-events: none }
.ribbon { fill: var(--flow); fill-opacity: 0.82 }

.tag rect { fill: var(--traveling); stroke: var(--on-traveling); stroke-width: 0.6 }
.tag text { fill: var(--on-traveling); font-size: 9px; font-weight: 700 }
.handoff { opacity: 0 }

/* Each share slides to its support, and there gives way to the pile that it has joined. */
@media screen and (prefers-reduced-motion: no-preference) {
  .ribbon { animation: appear 0.6s }
  .handoff { animation: hand-off 0.9s ease-in-out }
  .pile { animation: appear 0.15s 0.65s backwards }
}

@keyframes appear {
  from { opacity: 0 }
}

@keyframes hand-off {
  from { opacity: 0; translate: var(--from-x) var(--from-y) }
  15% { opacity: 1 }
  80% { opacity: 1; translate: 0 0 }
}
