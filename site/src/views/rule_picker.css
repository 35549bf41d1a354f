small { color: var(--muted-foreground); font-size: inherit; font-weight: 400 }
.rule-title { max-width: min(14rem, 36vw); overflow: hidden; text-overflow: ellipsis; white-space: nowrap; font-weight: 600 }
