.caption { display: flex; flex-wrap: wrap; align-items: start; gap: 0.15rem }
.caption > div { flex: 1 1 3.25rem; min-width: 0; overflow-wrap: anywhere }
.caption > .tools { display: flex; gap: 0.15rem }
.caption small { color: var(--muted-foreground) }
.secret { display: flex; align-items: center; gap: 0.35rem; margin: 0; color: var(--primary-text); font-weight: 600; overflow-wrap: anywhere }
