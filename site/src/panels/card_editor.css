header { display: flex; align-items: center; gap: 8px }
header button { margin-left: auto }

.figures { margin: 0; padding: 0; color: var(--muted-foreground); list-style: none }
.figures li { margin: 0 }
.figures b { display: inline-block; min-width: 3.5ch; color: var(--foreground); font-variant-numeric: tabular-nums }

.delete { color: var(--destructive) }
