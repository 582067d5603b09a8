.matrix :global(td:has(.count)) { padding: 2px }
.guessed, .totals td { min-width: 4.25rem; text-align: center }
.matrix .guessed { padding-block: 0.5rem; color: var(--foreground); font-weight: 600 }
.guessed small { display: block; color: var(--muted-foreground); font-weight: 400 }
.magnet, .matrix .magnet, .magnet small { background: var(--warning-soft); color: var(--warning); font-weight: 700 }
.totals > * { color: var(--muted-foreground); font-weight: 400 }

/* A cell is darker the larger its share of the row. */
.count {
  --ink: var(--input);
  display: flex; align-items: center; justify-content: center; gap: 0.3rem; height: 2.5rem; border-radius: 4px;
  background: color-mix(in oklab, var(--ink) calc(var(--share, 0%) * 0.7), transparent);
  font-variant-numeric: tabular-nums; print-color-adjust: exact;
}
.count.zero:not(.right) { color: var(--input) }
.count.right { --ink: var(--success-mark); box-shadow: inset 0 0 0 1px var(--success-mark); font-weight: 700 }
.count.confused { background: var(--destructive-fill); color: var(--destructive-foreground); font-weight: 700 }
.count.magnet { background: var(--warning-soft) }

.legend { --gap: 0.4rem 1.5rem; margin-inline: 0; padding: 0; list-style: none; color: var(--muted-foreground); font-size: 0.85rem }
.legend li { display: flex; align-items: center; gap: 0.45rem; margin: 0 }
.legend .count { width: 1.75rem; height: 1.35rem }

/* The first column and the headings stay in view as the table scrolls, so they have to leave room
   for a count. A row with many numbers is tall, so its counts go at the top, beside its role. */
@media screen {
  .matrix { max-height: calc(100dvh - var(--look-bars) - min(4rem, 8dvh)) }
  .row-label, .guessed > div { width: max-content; max-width: min(20rem, 34vw); white-space: normal; overflow-wrap: anywhere }
  .guessed > div { margin-inline: auto }
  .matrix :global(.counts > td) { vertical-align: top }
  .matrix :global(.counts > td:not(:has(.count))) { padding-block: 0.7rem }
}

/* Paper can't scroll, so the columns share its width. With many roles, their names go on end. */
@media print {
  .matrix :global(table) { table-layout: fixed; width: 100%; min-width: 0 }
  .matrix :global(th), .matrix :global(td) { min-width: 0; white-space: normal; overflow-wrap: anywhere }
  .matrix :global(thead th:first-child) { width: 7.5rem }
  .matrix :global(thead th:last-child) { width: 4.5rem }
  .matrix .guessed, .matrix .totals td { padding-inline: 0; font-size: 0.7rem }

  .crowded .matrix .guessed { vertical-align: bottom }
  .crowded .guessed > div { display: inline-block; writing-mode: vertical-rl; white-space: nowrap; line-height: 1 }
  .crowded .guessed small { display: inline; margin-inline-start: 0.3rem; font-size: inherit }
  .crowded .matrix :global(td:has(.count)) { padding: 1px }
  .crowded .matrix .count { flex-direction: column; gap: 0 }
  .crowded .matrix .count, .crowded .matrix .totals td { font-size: 0.6rem }
}
