#candidates { --background: var(--card) }
#candidates .hint { margin: 0 }
