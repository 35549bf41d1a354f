nav { scroll-margin-top: 1rem }
nav :global([role=tablist]) { display: grid; grid-auto-flow: column; grid-auto-columns: minmax(0, 1fr); gap: 0; padding: 0; overflow: hidden; background: var(--card); border: 1px solid var(--border); border-radius: calc(var(--radius) * 1.4); box-shadow: none }
nav :global([role=tab]) { justify-content: start; height: auto; margin: 0; padding: 0.7rem 1rem; border: 0; border-radius: 0; outline-offset: -3px }
nav :global([role=tab] + [role=tab]) { border-inline-start: 1px solid var(--border) }
nav :global([role=tab][aria-selected=true]) { background: var(--selected); box-shadow: inset 0 -3px var(--primary) }

.stage-label { display: grid; grid-template-columns: auto minmax(0, 1fr); column-gap: 0.7rem; align-items: center; text-align: start; line-height: 1.3 }
.stage-label b { color: var(--foreground) }
.stage-label small { color: var(--muted-foreground); font-weight: 400; white-space: normal }
.step { display: grid; grid-row: span 2; place-items: center; width: 1.9rem; height: 1.9rem; border-radius: 50%; color: var(--primary-text); border: 1.5px solid }
.needs-author .step { color: var(--warning); background: var(--warning-soft) }
.needs-author small { color: var(--warning); font-weight: 600 }

.stage-header { display: flex; flex-wrap: wrap; gap: 0.75rem 2rem; align-items: center; margin-block: 1.5rem 1rem }
.stage-header hgroup { flex: 1 1 20rem }
.stage-header p { max-width: 58rem; margin-top: 0.2rem; color: var(--muted-foreground) }

@media (max-width: 50rem) {
  nav :global([role=tab]) { justify-content: center; padding: 0.5rem 0.1rem }
  .stage-label { grid-template-columns: auto; justify-items: center; font-size: 0.8rem }
  .stage-label small { position: absolute; clip-path: inset(50%); width: 1px; height: 1px; overflow: hidden }
}
