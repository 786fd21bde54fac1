form { max-width: none }
textarea { min-height: 7rem }
.delete { margin-inline-end: auto }

.star-picker { margin: 0; padding: 0; border: 0 }
.star-picker > div { display: flex }
.star-picker label { position: relative; display: block; padding: 0 0.15rem; color: var(--input); font-size: 2rem; line-height: 1.2 }
.star-picker label.lit { color: var(--independent) }
.star-picker label:has(:focus-visible) { border-radius: 6px; outline: 2px solid var(--ring) }
.star-picker input { position: absolute; inset: 0; width: 100%; height: 100%; margin: 0; opacity: 0; cursor: pointer }
