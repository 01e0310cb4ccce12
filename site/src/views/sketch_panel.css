[tabindex] { outline: none }
ul { margin: 0 -0.5rem; padding: 0; list-style: none }
li { margin: 0 }
li button { display: flex; align-items: center; gap: 0.5rem; width: 100%; padding: 0.3rem 0.5rem; border-radius: 0.35rem }
li button:hover { background: var(--desk) }
.name { flex: 1; text-align: start }

.unsupported { padding: 0.6rem 0.75rem; border-radius: 0.5rem; background: color-mix(in srgb, var(--halted) 9%, transparent) }
