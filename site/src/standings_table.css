.badge.down { background: var(--tied-soft); color: var(--tied-text) }
.badge.up { background: var(--selected); color: var(--primary-text) }
