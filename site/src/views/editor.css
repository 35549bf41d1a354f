.editor { --code-min-height: 17rem; --code-max-height: 17rem }
#input-list, #input-own_rows { --code-min-height: 8.5rem; --code-max-height: 14rem }

.problems { display: grid; gap: 0.25rem; margin: 0; padding: 0; list-style: none; font-size: 0.85rem; overflow-wrap: anywhere }
.problems li { margin: 0; padding: 0.35rem 0.6rem; border-radius: 0.4rem; color: var(--foreground) }
.problems .error { background: var(--destructive-soft) }
.problems .warning { background: var(--warning-soft) }

.preview { overflow: hidden; border: 1px solid var(--border); border-radius: var(--radius) }
.preview footer { padding: 0.4rem 0.75rem; background: var(--muted) }
