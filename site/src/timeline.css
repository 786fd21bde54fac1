.timeline { display: grid; grid-template-columns: fit-content(28%) minmax(0, 1fr); align-items: center; gap: 0.5rem 1rem; margin-block: 1rem; font-size: 0.875rem }
strong { overflow-wrap: anywhere }
figcaption { grid-column: 1 / -1; margin-top: 0.5rem }
.years { display: flex; grid-column: 2; color: var(--muted-foreground) }
.years span { flex: 1; overflow: hidden; padding-inline-start: 0.4rem; border-inline-start: 1px solid var(--border) }

.lane { position: relative; height: 2.75rem; border-radius: 6px; background: var(--muted) }
.lane > * { position: absolute }
.reach { background: light-dark(#fcdcc0, #573620) }
.lane .reach { top: 0; bottom: 0; border-radius: 6px }
.lane .tied { z-index: 1; top: 0; width: auto; min-width: 6px; height: 100%; margin-inline: -3px }
.today { height: 0.9rem; border-inline-start: 2px dotted var(--muted-foreground) }
.lane .today { z-index: 1; top: -0.25rem; height: calc(100% + 0.5rem) }

.dot { width: 0.9rem; height: 0.9rem; border: 2px solid var(--card); border-radius: 50%; background: var(--independent); box-shadow: 0 0 0 1px var(--independent) }
.dot.marked { border-radius: 2px; background: var(--tied-text); box-shadow: 0 0 0 1px var(--tied-text); rotate: 45deg; scale: 0.9 }
.lane .dot { z-index: 2; top: 50%; translate: -50% -50% }

/* The reviews take turns at three heights, so that those of one day don't hide each other. */
.lane .dot.row-1 { top: 22% }
.lane .dot.row-2 { top: 78% }
