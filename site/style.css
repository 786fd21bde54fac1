@import "stet/look";

/* Teal is for what's independent, and orange is for what's tied to a maker. */
@palette { color: #0b7a75; gray: warm }

:root {
  --radius: 10px;
  --tied: light-dark(#d9590b, #f59547);
  --tied-text: light-dark(#a63f00, #fbb277);
  --tied-soft: light-dark(#fff3e8, #33231a);
  --independent: light-dark(#0b7a75, #4cc4bb);
}

h1 { font-weight: 750; letter-spacing: -0.02em }

/* The logo is an accent keycap. */
.logo {
  display: grid;
  place-items: center;
  width: 2rem;
  height: 2rem;
  padding-bottom: 3px;
  border-radius: 7px;
  background: #ea6c1c;
  box-shadow: inset 0 -4px #b54708;
  color: white;
}
.logo svg { color: inherit }
.account span { max-width: 10rem; overflow: hidden; text-overflow: ellipsis }

.pictured { display: inline-flex; align-items: center; gap: 0.75rem; vertical-align: middle }
header > .pictured { flex: 1 1 18rem }
.avatar.large { width: 3.5rem; height: 3.5rem; font-size: 1.4rem }
/* It may be opened from a table's cell, whose text it would otherwise inherit. */
dialog.asking { text-align: start; white-space: normal }
dialog.roomy { width: 34rem }
a.row-link { color: inherit; font-weight: 600; text-decoration: none }
hgroup, .mark { overflow-wrap: anywhere }
/* A column is as wide as its longest cell, so one long name would push the others off the screen. */
td .name { display: inline-block; width: max-content; max-width: 11rem; overflow-wrap: anywhere; white-space: normal }

.with-aside { display: grid; gap: 2rem; align-items: start }
.with-aside > * { min-width: 0 }
@media (min-width: 52rem) { .with-aside { grid-template-columns: 21rem 1fr } }

.legend { display: flex; flex-wrap: wrap; gap: 0.25rem 1rem; color: var(--muted-foreground); font-size: 0.8125rem }
.legend > span { display: inline-flex; align-items: center; gap: 0.4rem }
.swatch { display: inline-block; width: 0.75rem; height: 0.75rem; border-radius: 3px }
.swatch.independent { background: var(--independent) }
/* The stripes tell the two apart for someone who can't see the colors. */
.swatch.tied { background: repeating-linear-gradient(135deg, transparent 0 3px, #fff6 3px 5px) var(--tied) }

/* Whatever says that a review is marked, or will be. */
.mark { display: flex; gap: 0.6rem; padding: 0.6rem 0.8rem; border-radius: 8px; background: var(--tied-soft); font-size: 0.875rem }
.mark > svg { flex: none; margin-top: 0.15rem; color: var(--tied-text) }
.mark p { max-width: none; margin: 0 }
.mark strong { color: var(--tied-text); font-weight: 600 }

.sign-in { width: 100%; max-width: 24rem; margin-inline: auto }
.signed-out { visibility: hidden }
.sign-in-again { width: 26rem; border: 0; background: none; box-shadow: none }
.sign-in-again[open] { display: grid; gap: 1rem }
.sign-in-again > .row { order: -1 }
.sign-in-again::backdrop { background: var(--background) }
fieldset[name=code] { display: contents }
