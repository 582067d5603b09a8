.since { overflow-wrap: anywhere }
.since h3 { break-after: avoid }
.redraws, .earlier-pairs { display: grid; gap: 0.75rem; margin-inline: 0; padding: 0; list-style: none }
.redraws:empty, .earlier-pairs:empty { display: none }
.card, .card > *, .card h4 { margin: 0 }

.redraws { grid-template-columns: repeat(auto-fill, minmax(min(19rem, 100%), 1fr)) }
.redraw { display: grid; grid-template-columns: 1fr auto 1fr; align-content: start; gap: 0.9rem 0.4rem; break-inside: avoid }
.redraw header { grid-column: 1 / -1; display: flex; flex-wrap: wrap; align-items: center; justify-content: space-between; gap: 0.25rem 0.75rem }
.arrow { margin-top: 4.5rem; color: var(--muted-foreground) }

.earlier-pair { display: grid; gap: 0.5rem }
.retest { display: flex; flex-wrap: wrap; align-items: baseline; gap: 0.15rem 0.6rem; max-width: none; break-inside: avoid }
