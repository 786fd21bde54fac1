.buttons { display: inline-flex; gap: 0.25rem; vertical-align: middle }
.buttons button { margin: 0 }
