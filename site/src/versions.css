.version { display: grid; gap: 0.5rem; align-content: start; min-width: 0; margin: 0; break-inside: avoid }
.facts { display: grid; justify-items: start; gap: 0.25rem; font-size: 0.85rem; overflow-wrap: anywhere }
.facts > * { margin: 0 }
