.report { margin-top: 1rem; --background: var(--card) }
.effect { padding: 0.15rem 0.5rem; border-radius: 0.35rem; font-size: 0.85rem; font-weight: 600; white-space: nowrap; color: var(--tone); background: var(--tone-soft) }
