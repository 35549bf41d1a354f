.list-and-map, .editions, .additions { display: grid; gap: 1rem; grid-template-columns: minmax(0, 1fr) }
.editions, .additions { margin-top: 1rem }

.syntax { display: grid; grid-template-columns: auto 1fr; gap: 0.2rem 0.75rem; margin: 0; align-items: baseline }
.syntax dt, .syntax dd { margin: 0; font-size: inherit; color: inherit }
.syntax code { color: var(--foreground) }

@media (min-width: 60rem) {
  .list-and-map { grid-template-columns: 25rem minmax(0, 1fr) }
  .editions { grid-template-columns: repeat(3, minmax(0, 1fr)) }
  .additions.with-candidates { grid-template-columns: 25rem minmax(0, 1fr); align-items: start }
}
