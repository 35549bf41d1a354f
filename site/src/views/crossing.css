.crossing { display: grid; grid-template-columns: minmax(0, 3fr) minmax(2rem, 1fr) minmax(0, 3fr) }

/* The rows are equal and have no gaps, so that the wires can find their middles. */
.side { display: grid; grid-auto-rows: 1fr; align-items: center; margin: 0; padding: 0; list-style: none }
.side li { margin: 0.2rem 0; padding: 0.45rem 0.7rem; border-radius: 0.45rem; font-size: 0.9rem }

.code-card { display: flex; flex-wrap: wrap; gap: 0 0.6rem; align-items: baseline; overflow-wrap: anywhere; background: var(--tone-soft); border: 1px solid var(--tone-mark) }
.code-card b, .code-card small { color: var(--tone) }
.code-card small { margin-inline-start: auto; font-weight: 600 }
.code-card.tone-outside { border-style: dashed }
.nothing { color: var(--destructive); font-style: italic }

.wires { position: relative }
.wires svg { position: absolute; inset: 0; width: 100%; height: 100% }
.wire { fill: none; stroke: var(--tone-mark); stroke-width: 3px; vector-effect: non-scaling-stroke }
.wire.from-excluded { stroke-dasharray: 5 4 }

.legend { display: flex; flex-wrap: wrap; gap: 0.25rem 1rem; margin: 0; padding: 0; list-style: none; font-size: 0.8rem; color: var(--muted-foreground) }
.legend li { display: flex; gap: 0.35rem; align-items: center; margin: 0 }
.legend li::before { content: ""; width: 0.7rem; height: 0.7rem; border-radius: 50%; background: var(--tone-mark) }
