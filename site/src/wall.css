.wall { display: grid; grid-template-columns: repeat(auto-fill, minmax(min(12.5rem, 42%), 1fr)); gap: 1.75rem 1.25rem }
.sketch { display: grid; gap: 0.5rem; align-content: start; margin: 0; min-width: 0 }
.caption { display: flex; align-items: start; gap: 0.15rem }
.caption > div { flex: 1; min-width: 0; overflow-wrap: anywhere }
.caption h3 { margin: 0 }
.caption small { color: var(--muted-foreground) }
.secret { display: flex; align-items: center; gap: 0.35rem; margin: 0; color: var(--primary-text); font-weight: 600; overflow-wrap: anywhere }
