.decide { display: grid; gap: 0 1rem; grid-template-columns: minmax(0, 1fr); align-items: start }
.decide aside { display: grid; gap: 1rem; grid-template-columns: minmax(0, 1fr) }
.blends, .short-list { margin: 0; padding: 0; list-style: none }
.no-blends { margin-bottom: 1rem }

.progress { position: sticky; bottom: 0.75rem; display: flex; flex-wrap: wrap; gap: 0.4rem 0.75rem; align-items: center; margin-bottom: 1rem; padding: 0.5rem 0.5rem 0.5rem 1rem; font-size: 0.9rem; background: var(--card); border: 1px solid var(--border); border-radius: var(--radius); box-shadow: 0 2px 12px #0002 }
.progress progress { flex: 1; width: 2rem }

.panel:is(.orphans, .optional) { gap: 0.4rem }
.orphans { border-color: var(--tone-mark) }
.orphans :is(h3, .code) { color: var(--tone) }

/* The padding leaves room for a focus ring inside the box that scrolls. */
.short-list { max-height: 20rem; margin-inline: -0.25rem; padding-inline: 0.25rem; overflow-y: auto; font-size: 0.9rem }
.short-list li { margin: 0; padding-block: 0.25rem; overflow-wrap: anywhere }
.short-list label { font-weight: 400 }
.short-list :global(.reason) { margin-top: 0.35rem }

@media (min-width: 60rem) {
  .decide { grid-template-columns: minmax(0, 1fr) 22rem }
}
