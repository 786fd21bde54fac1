.independent { color: var(--independent) }
