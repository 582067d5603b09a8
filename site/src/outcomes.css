.outcomes { display: grid; grid-template-columns: repeat(auto-fill, minmax(min(30rem, 100%), 1fr)); gap: 1.25rem }
.outcome { display: grid; grid-template-columns: 2fr 3fr; align-items: start; gap: 1.25rem; margin: 0; scroll-margin-top: 5rem; break-inside: avoid }
.outcome:target { outline: 2px solid var(--ring) }
.reading { display: grid; gap: 0.75rem; min-width: 0; margin: 0; overflow-wrap: anywhere }
.reading > *, .reading h3 { margin: 0 }
.reading header { display: flex; flex-wrap: wrap; align-items: start; justify-content: space-between; gap: 0.25rem 0.75rem }

.bars { display: grid; gap: 0.35rem; padding: 0; list-style: none }
.bars li { --ink: color-mix(in oklab, var(--input) 40%, transparent); margin: 0 }
.bars .right { --ink: color-mix(in oklab, var(--success-mark) 40%, transparent) }
.bar {
  display: flex; justify-content: space-between; gap: 0.5rem; padding: 0.25rem 0.55rem; border-radius: 4px;
  background: linear-gradient(to right, var(--ink) var(--share), var(--muted) var(--share));
  font-variant-numeric: tabular-nums; print-color-adjust: exact;
}
.bar > :last-child { white-space: nowrap }
.right .bar { font-weight: 700 }
q { display: block; margin: 0.2rem 0 0 0.55rem; color: var(--muted-foreground); font-size: 0.85rem; font-style: italic }

@media (max-width: 40rem) {
  .outcomes { padding: 0; background: none }
  .outcome { grid-template-columns: 1fr }
}
