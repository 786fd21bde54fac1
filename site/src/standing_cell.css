.independent { color: var(--independent) }
.place { display: inline-block; min-width: 1.75rem; margin-inline-start: 0.2rem; text-align: start; color: var(--muted-foreground) }
