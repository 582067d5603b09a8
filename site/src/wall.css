.caption { display: flex; align-items: start; gap: 0.15rem }
.caption > div { flex: 1; min-width: 0; overflow-wrap: anywhere }
.caption small { color: var(--muted-foreground) }
.secret { display: flex; align-items: center; gap: 0.35rem; margin: 0; color: var(--primary-text); font-weight: 600; overflow-wrap: anywhere }
