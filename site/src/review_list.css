.review { display: grid; gap: 0.75rem; overflow-wrap: anywhere }
.review > * { margin: 0 }
.review.marked { border-color: color-mix(in srgb, var(--tied) 45%, transparent) }
.byline { display: flex; align-items: center; gap: 0.75rem }
.byline > div { flex: 1; min-width: 0 }
h3 { margin: 0; font-size: 1rem; line-height: 1.2 }
h3 a { color: inherit; text-decoration: none }
h3 a:hover { text-decoration: underline }
.stars { color: var(--independent); font-size: 1.15rem; letter-spacing: 1px; white-space: nowrap }
.marked .stars { color: var(--tied) }
.unlit { color: var(--accent) }
