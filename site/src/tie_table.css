a { color: inherit; font-weight: 600; text-decoration: none }
a:hover { text-decoration: underline }
small { display: block; color: var(--muted-foreground); overflow-wrap: anywhere }
.buttons { display: inline-flex; flex-direction: column; gap: 0.25rem; padding-block: 0.25rem }
