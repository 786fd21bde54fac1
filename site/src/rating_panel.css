.scores { display: grid; grid-template-columns: 1fr 1fr; gap: 1rem }
dl { display: block; margin: 0 }
dt { color: inherit; font-weight: 600 }
dd { margin: 0; color: var(--muted-foreground); font-size: 0.875rem }
dd.figure { color: inherit; font-size: 2.75rem; font-weight: 750; line-height: 1.15; letter-spacing: -0.03em }
dl.independent { padding-inline-start: 1rem; border-inline-start: 1px solid var(--border); color: var(--independent) }
.verdict { padding: 0.6rem 0.8rem; border-radius: 8px; background: var(--muted) }

.bars { display: grid; gap: 0.4rem; margin: 0; padding: 0; list-style: none; font-size: 0.875rem }
.bars li { display: grid; grid-template-columns: 2rem 1fr 1.5rem; align-items: center; gap: 0.5rem; margin: 0 }
.bars .number { color: var(--muted-foreground); text-align: end }
.bar { display: flex; height: 0.75rem; overflow: hidden; border-radius: 4px; background: var(--secondary) }
.bar .swatch { height: 100%; border-radius: 0 }
