.original { height: auto; white-space: normal }
.choice { display: flex; align-items: center; gap: 0.75rem; padding-block: 0.25rem; text-align: start; overflow-wrap: anywhere }
.choice small { display: block }
.thumbnail { flex: none; width: 3.2rem; height: 4rem; border-radius: 3px; background: var(--paper); box-shadow: 0 0 0 1px #0000001a }
.thumbnail img { width: 100%; height: 100%; object-fit: contain }
