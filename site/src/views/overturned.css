.panel.overturned { gap: 0.4rem; margin-bottom: 1rem; background: var(--tone-soft); border-color: var(--tone-mark) }
h3 { color: var(--tone) }

/* The padding leaves room for a focus ring inside the box that scrolls. */
ul { max-height: 12rem; margin: 0 -0.25rem; padding: 0 0.25rem; overflow-y: auto; list-style: none }
li { display: flex; gap: 0.75rem; align-items: center; margin: 0; padding-block: 0.25rem; overflow-wrap: anywhere }
button { flex: none }
