@import "stet/look";

/* Teal is for what's independent, and orange is for what's tied to a maker. */
@palette { color: #0b7a75; gray: warm }

:root {
  --radius: 10px;
  --tied: light-dark(#d9590b, #f59547);
  --tied-text: light-dark(#a63f00, #fbb277);
  --tied-soft: light-dark(#fff3e8, #33231a);
  --independent: light-dark(#0b7a75, #4cc4bb);
}

h1 { font-weight: 750; letter-spacing: -0.02em }

/* The logo is an accent keycap. */
.logo {
  display: grid;
  place-items: center;
  width: 2rem;
  height: 2rem;
  padding-bottom: 3px;
  border-radius: 7px;
  background: #ea6c1c;
  box-shadow: inset 0 -4px #b54708;
  color: white;
}
.logo svg { color: inherit }
.account span { max-width: 10rem; overflow: hidden; text-overflow: ellipsis }

.pictured { display: inline-flex; align-items: center; gap: 0.75rem }

.sign-in { width: 100%; max-width: 24rem; margin-inline: auto }
.signed-out { visibility: hidden }
.sign-in-again { width: 26rem; border: 0; background: none; box-shadow: none }
.sign-in-again[open] { display: grid; gap: 1rem }
.sign-in-again > .row { order: -1 }
.sign-in-again::backdrop { background: var(--background) }
fieldset[name=code] { display: contents }
