.code-tree { max-height: 36rem }

.node { display: flex; flex: 1; gap: 0.5rem; align-items: center; min-width: 0; color: var(--muted-foreground) }
.node.taken { color: var(--foreground) }
.node.taken :global(svg), .node.taken .code { color: var(--primary-text) }
.node :global(svg) { flex: none }
.name { overflow: hidden; text-overflow: ellipsis; white-space: nowrap }
.node small { margin-inline-start: auto; white-space: nowrap; font-variant-numeric: tabular-nums }
