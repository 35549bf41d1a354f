.blend { margin: 0 0 1rem }
.blend.waiting { border-color: var(--warning-mark) }

.options { display: grid; gap: 0.6rem; grid-template-columns: repeat(auto-fit, minmax(min(15rem, 100%), 1fr)); margin: 0; padding: 0; border: 0 }
.option { display: flex; gap: 0.6rem; align-items: start; margin: 0; padding: 0.7rem 0.8rem; border: 1px solid var(--input); border-radius: var(--radius); cursor: pointer; overflow-wrap: anywhere }
.option:hover { background: var(--muted) }
.option:has(:checked) { border-color: var(--primary); box-shadow: inset 0 0 0 1px var(--primary) }
.option input { flex: none; margin-top: 0.15rem }
.option small { display: block; margin-top: 0.15rem; font-size: 0.85rem; color: var(--muted-foreground) }

.after { display: flex; gap: 0.5rem }
.reason { flex: 1; min-width: 0; width: 100% }
