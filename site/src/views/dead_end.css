.card { border-top: 5px solid var(--destructive) }
ul { margin: 0 }
i { display: block; color: var(--muted-foreground) }
