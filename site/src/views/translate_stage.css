.toolbar { display: flex; flex-wrap: wrap; gap: 0.75rem; align-items: center; justify-content: space-between; margin-bottom: 0.75rem; --gap: 0.4rem }
.toolbar button[aria-pressed=true] { color: var(--background); background: var(--foreground) }

.groups { display: block; margin: 0; padding-block: 0; list-style: none }
.group { display: grid; gap: 0.25rem 1rem; align-items: center; margin: 0; padding-block: 0.7rem }
.group + .group { border-top: 1px solid var(--border) }
.group h3 { font-size: 1rem }
.kind-blend { color: var(--warning) }
.kind-no_successor { color: var(--destructive) }

@media (min-width: 50rem) {
  .group { grid-template-columns: 9rem minmax(0, 1fr) }
}
