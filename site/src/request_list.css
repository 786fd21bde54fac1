.request { display: flex; flex-wrap: wrap; align-items: center; gap: 0.5rem; margin-block: 1rem; padding: 0.9rem 1rem }
.request > div { flex: 1 1 22rem; min-width: 0; overflow-wrap: anywhere }
p { margin: 0 }
