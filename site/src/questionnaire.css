.questions { display: grid; grid-template-columns: repeat(auto-fill, minmax(min(30rem, 100%), 1fr)); gap: 1.25rem }
.question { display: grid; grid-template-columns: 2fr 3fr; align-items: start; gap: 1.25rem; margin: 0; scroll-margin-block: 5rem 9rem }
.answer { display: grid; align-content: space-between; align-self: stretch; gap: 1rem; min-width: 0; margin: 0 }
.answer > *, .answer h3 { margin: 0 }
.choices { display: flex; flex-wrap: wrap; gap: 0.4rem }

/* The radio button is invisible, and covers its label. */
.choice {
  position: relative; display: block; margin: 0; padding: 0.45rem 0.85rem; border: 1px solid var(--input);
  border-radius: 2rem; overflow-wrap: anywhere;
}
.choice input { position: absolute; inset: 0; width: 100%; height: 100%; margin: 0; opacity: 0; cursor: pointer }
.choice:hover { background: var(--secondary) }
.choice:has(:checked) { border-color: var(--primary); background: var(--primary); color: var(--primary-foreground) }
.choice:has(:focus-visible) { outline: 2px solid var(--ring); outline-offset: 2px }

.progress { position: sticky; z-index: 2; bottom: 0.75rem; box-shadow: 0 4px 20px #00000026 }
.progress.done { border-color: var(--success-mark); background: var(--success-soft) }
.so-far { display: grid; gap: 0.4rem }
.so-far > * { width: 100%; margin: 0 }

@media (max-width: 40rem) {
  .questions { padding: 0; background: none }
  .question { grid-template-columns: 1fr }

  /* It has to clear the navigation, which is at the bottom on a phone. */
  .progress { bottom: 4.25rem; flex-wrap: nowrap; gap: 0.75rem; font-size: 0.85rem }
}
