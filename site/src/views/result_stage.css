.stack { --gap: 1rem; min-width: 0 }
.pair :global(.code-tree) { max-height: 21rem }

.compact-list .hint { margin: 0 }
.list-text { --code-max-height: 20rem; overflow: hidden; border: 1px solid var(--border); border-radius: var(--radius) }
.checked { display: flex; gap: 0.5rem; align-items: center; margin: 0; font-size: 0.9rem; color: var(--primary-text) }
.checked :global(svg) { flex: none }

.figures { display: grid; gap: 0.6rem; grid-template-columns: 1fr 1fr; margin: 0 }
.figure { flex-direction: row-reverse; justify-content: start; align-items: center; padding: 0.7rem 1rem }
.figure dt { flex: 1; margin: 0; font-size: 0.85rem; font-weight: 400; color: var(--muted-foreground) }
.figure dd { margin: 0; font: 700 2rem / 1 var(--font-heading); color: var(--tone) }
.figure.zero dd { color: var(--muted-foreground) }

@media (min-width: 62rem) {
  .pair { grid-template-columns: minmax(0, 3fr) minmax(0, 2fr) }
}
