.tied { color: var(--tied-text) }
.independent { color: var(--independent) }
