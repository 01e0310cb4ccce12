/* The frame hides whatever doesn't fit, so a control goes to the next line, and never shrinks. */
.transport { display: flex; flex: 1 1 auto; flex-wrap: wrap; align-items: center; gap: 0.3rem }
.transport input { flex: 1 1 auto; width: 150px; margin-inline-start: 0.4rem }

.ledger { flex: 1 1 19rem }
.sum { display: flex; align-items: baseline; justify-content: space-between; gap: 0.5rem; color: var(--muted-foreground) }
.sum p { display: grid; flex: 1; margin: 0; line-height: 1.2; text-align: center }
.sum b { color: var(--foreground); font-size: 1.05rem; font-variant-numeric: tabular-nums; white-space: nowrap }

.settled { --tone: var(--settled) }
.traveling { --tone: var(--traveling) }
:is(.settled, .traveling) small::before { content: "● " / ""; color: var(--tone) }

.bar { display: flex; height: 0.4rem; margin-top: 0.3rem; overflow: hidden; border-radius: 1rem; background: var(--border) }
.bar span { background: var(--tone); transition: flex-grow 0.6s }

@media (max-width: 40rem) {
  .sum { flex-wrap: wrap }
}
