hgroup p { margin: 0; color: var(--muted-foreground) }

.carried { color: var(--carried); font-weight: 700; white-space: nowrap }
.settled { color: var(--settled); font-weight: 700 }

.pile {
  padding: 0.05rem 0.55rem;
  border-radius: 1rem;
  background: var(--traveling);
  color: var(--on-traveling);
  font-weight: 700;
}

.key { display: grid; grid-template-columns: auto 1fr; align-items: baseline; gap: 0.55rem 0.8rem }
.key :is(dt, dd) { margin: 0 }
.key dt { text-align: center; white-space: nowrap }

.band {
  display: inline-block;
  width: 3rem;
  height: 0.7rem;
  background: var(--flow);
  clip-path: polygon(0 40%, 100% 0, 100% 100%, 0 60%);
}

.workings { margin: 0; padding: 0; list-style: none }

.halt {
  --gap: 0.5rem;
  padding: 0.9rem;
  border-radius: 0.5rem;
  background: color-mix(in srgb, var(--halted) 9%, transparent);
}

.halt h2 { color: var(--halted); font-size: 1.2rem }
