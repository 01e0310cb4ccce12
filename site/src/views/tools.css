.tools { padding: 0.45rem 0.6rem 0.35rem; border-bottom: 1px solid var(--border) }
.choices { display: flex; flex-wrap: wrap; gap: 0.25rem }
.choices button { border: 1px solid var(--border) }
.choices [aria-pressed=true] { border-color: var(--chosen); background: var(--chosen); color: var(--paper) }
p { margin: 0.3rem 0.2rem 0; color: var(--muted-foreground); font-size: 0.82rem }
p button { min-height: 0; font-size: inherit }
