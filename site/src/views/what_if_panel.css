.name { flex: 1 }
.gone { color: var(--muted-foreground); text-decoration: line-through }
.change { min-width: 3.4rem; text-align: end }
.change.more { color: var(--halted) }
li button { min-width: 4.8rem }
