#columns { margin-top: 1rem; --background: var(--card) }
#columns .choices { --gap: 0.75rem 1.25rem; align-items: end }
#columns .choices label { margin: 0 }
#columns .choices label:has(select) { width: 13rem }
#columns .choices label:has(input) { min-height: 2.25rem; align-items: center }
#columns :global(td:is(.old-codes, .new-codes)) { font-family: var(--mono); font-weight: 600 }
#columns :global(td.old-codes) { background: var(--muted) }
#columns :global(td.new-codes) { background: var(--selected) }
