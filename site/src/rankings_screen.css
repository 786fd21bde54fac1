.hero { display: flex; flex-wrap: wrap; align-items: center; justify-content: space-between; gap: 1.5rem 3rem; padding-block: 0.5rem }
.hero hgroup { flex: 1 1 24rem; max-width: 38rem }
.hero h1 { font-size: clamp(1.9rem, 5vw, 2.75rem); line-height: 1.1 }
.hero em { color: var(--tied); font-style: normal }
.hero p { margin-top: 0.75rem; font-size: 1.05rem }

/* The totals are a row of keycaps. */
.totals { display: flex; gap: 0.6rem; margin: 0 }
.totals > div {
  display: flex;
  flex-direction: column-reverse;
  justify-content: center;
  min-width: 6.6rem;
  height: 6.2rem;
  padding: 0 0.6rem 0.5rem;
  border-radius: 14px;
  background: var(--secondary);
  box-shadow: inset 0 -8px #0002, inset 0 0 0 1px #0001;
  text-align: center;
}
.totals .independent { background: #0b7a75; color: white }
.totals .tied { background: #c4500a; color: white }
.totals dt { color: inherit; font-size: 0.8125rem }
.totals dd { margin: 0; font-size: 1.9rem; font-weight: 750; line-height: 1.15 }

.board { display: grid; grid-template-columns: minmax(0, 1fr); gap: 2.5rem }
.board section { margin: 0; padding: 0; border: 0 }

.drop { display: flex; align-items: center; gap: 0.9rem; padding: 0.9rem 1rem; color: inherit; text-decoration: none }
.drop:hover { border-color: var(--tied) }
.drop > div:not(.fall) { flex: 1; min-width: 0 }
.drop h3 { margin: 0; font-size: 1rem; overflow-wrap: anywhere }
.drop p { margin: 0; color: var(--muted-foreground); font-size: 0.85rem }
.fall { display: grid; color: var(--tied-text); text-align: center; line-height: 1.1 }
.fall strong { font-size: 1.75rem; font-weight: 750 }
.dropouts a { color: inherit }
