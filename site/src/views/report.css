section {
  margin-top: 1.5rem;
  padding: clamp(0.9rem, 2.5vw, 2rem);
  border: 1px solid var(--border);
  border-radius: 0.75rem;
  background: var(--card);
}

header { display: flex; flex-wrap: wrap; align-items: center; justify-content: space-between; gap: 0.75rem }
h2 { font-family: var(--font-heading); font-size: 1.8rem }
hgroup p { margin: 0; color: var(--muted-foreground); overflow-wrap: anywhere }
.caution { margin: 1rem 0 1.25rem; padding: 0.7rem 0.9rem; border-radius: 0.5rem; background: color-mix(in srgb, var(--traveling) 18%, transparent) }
.note { margin: -0.5rem 0 1.25rem; color: var(--muted-foreground) }

figure { margin: 0; break-inside: avoid }
figcaption { margin-top: 0.4rem; color: var(--muted-foreground); font-size: 0.82rem }

ol { margin: 0.6rem 0 0; padding-inline-start: 1.6rem }
li { margin: 0 0 1rem; padding-inline-start: 0.3rem; break-inside: avoid }
li::marker { color: var(--carried); font-weight: 700 }
li span { color: var(--muted-foreground) }
li strong { display: block; margin-top: 0.15rem; font-family: var(--font-heading); font-size: 1.1rem; line-height: 1.3 }
.urgent strong { color: var(--halted) }

@media screen {
  .halves { display: grid; align-items: start; gap: 1.5rem 2.5rem; grid-template-columns: minmax(0, 1fr) }
  li { overflow-wrap: anywhere }
}

/* The questions give way to the table when it needs more than its share. */
@media screen and (min-width: 60rem) {
  .halves { grid-template-columns: minmax(min-content, 5fr) minmax(0, 4fr) }
}

@media print {
  section { margin: 0; padding: 0; border: 0 }
  .buttons { display: none }

  /* A tall house's diagram would otherwise be cut in two by the end of the sheet. */
  figure :global(svg) { max-height: 85vh }
  h3 { margin-top: 1.5rem; break-after: avoid }

  /* This leaves room to write the answers. */
  li { margin-bottom: 3rem }
}
