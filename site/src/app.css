.page { max-width: 100rem; margin: 0 auto; padding: 0.9rem 1.25rem 4rem }

header {
  display: flex;
  flex-wrap: wrap;
  align-items: center;
  justify-content: space-between;
  gap: 0.5rem 1rem;
  margin-bottom: 0.8rem;
}

h1 { font-size: 1.6rem; line-height: 1.15 }
hgroup { flex: 1 1 22rem }
hgroup p { margin: 0; color: var(--muted-foreground) }

.workbench { display: grid; gap: 1rem; grid-template-columns: minmax(0, 1fr) }

.board, .panel {
  display: flex;
  flex-direction: column;
  min-height: 0;
  overflow: hidden;
  border: 1px solid var(--border);
  border-radius: 0.75rem;
  background: var(--card);
}

.window { flex: 1 1 auto; min-height: 0; aspect-ratio: 5 / 4; container-type: size; background: var(--paper) }

.modes :global([role=tab]) { flex: 1; justify-content: center; min-height: 2.8rem }
.panel-body { flex: 1; padding: 1rem 1.1rem; overflow-y: auto; overflow-wrap: anywhere }

.board footer {
  display: flex;
  flex-wrap: wrap;
  align-items: center;
  gap: 0.6rem 1.75rem;
  padding: 0.6rem 0.9rem;
  border-top: 1px solid var(--border);
}

@media (min-width: 60rem) {
  .workbench {
    grid-template-columns: minmax(0, 1fr) 25rem;
    height: clamp(34rem, 100dvh - 6.2rem, 62rem);
  }
}

@media (max-width: 40rem) {
  .page { padding-inline: 0.6rem }
  .window { aspect-ratio: 1.05 }
}

@media print {
  .page { padding: 0 1rem }
  header, .workbench { display: none }
}
