.lines { margin: 0; padding: 0; list-style: none }
.line { display: grid; grid-template-columns: 5.5rem minmax(0, 1fr); gap: 0.5rem; align-items: baseline; margin: 0; padding-block: 0.85rem; border-top: 1px solid var(--border) }
.line header { display: contents }
.line header b { font-size: 0.95rem; overflow-wrap: anywhere }
.line small { color: var(--muted-foreground) }

.chips { display: flex; flex-wrap: wrap; gap: 0.3rem; align-items: baseline; margin: 0 }
.chip { padding: 0.15rem 0.45rem; border-radius: 0.35rem; font-weight: 400; color: var(--primary-text); background: var(--selected) }
.chip.struck { color: var(--muted-foreground); background: var(--secondary); text-decoration: line-through }
