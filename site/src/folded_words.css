.frame, .words, button { margin: 0 }
.frame { overflow: hidden }
.frame.cut { mask-image: linear-gradient(to top, transparent, black 2lh) }
.words { white-space: pre-line }
button { justify-self: start }
/* It stays in reach while the words are read, above a phone's menu. */
button[aria-expanded=true] { position: sticky; bottom: 5rem; justify-self: end; box-shadow: 0 1px 6px #0004 }
