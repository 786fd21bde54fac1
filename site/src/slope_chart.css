.chart { display: grid; grid-template-columns: minmax(0, 5fr) minmax(2rem, 3fr) minmax(0, 5fr); gap: 0.5rem 0.6rem }
h3 { margin: 0; font-size: 0.875rem }
h3.independent { grid-column: 3; color: var(--independent) }
ol { margin: 0; padding: 0; list-style: none }

/* The rows all have one height, which is how the lines find them. */
li { display: flex; align-items: center; gap: 0.5rem; height: 2.6rem; margin: 0; font-size: 0.9rem }
li > div { display: grid; flex: 1; min-width: 0; line-height: 1.2 }
.count { color: var(--muted-foreground); font-size: 0.75rem }
li a { overflow: hidden; color: inherit; text-decoration: none; text-overflow: ellipsis; white-space: nowrap }
li.hovered a { text-decoration: underline }
.place { flex: none; width: 1.5rem; border-radius: 5px; background: var(--secondary); box-shadow: 0 2px #0002; font-size: 0.75rem; font-weight: 650; line-height: 1.3rem; text-align: center }
.rating { color: var(--muted-foreground); font-variant-numeric: tabular-nums }
li.down .place, li.out .place { background: var(--tied-soft); color: var(--tied-text) }

svg { width: 100%; height: 0; min-height: 100%; overflow: visible }
path { fill: none; stroke: var(--input); stroke-width: 1.5; vector-effect: non-scaling-stroke; stroke-linecap: round; transition: opacity 0.15s }
path.up { stroke: var(--independent); opacity: 0.6 }
path.down { stroke: var(--tied); stroke-width: 3 }
path.out { stroke: var(--tied); stroke-width: 2; stroke-dasharray: 2 5 }
.has-hover path { opacity: 0.15 }
.has-hover path.hovered { opacity: 1; stroke-width: 3.5 }

@media (max-width: 36rem) {
  .chart { grid-template-columns: minmax(0, 1fr) 2rem minmax(0, 1fr); gap: 0.5rem 0.3rem; padding: 0.75rem }
  li { font-size: 0.8rem; gap: 0.35rem }
  .rating { display: none }
}
