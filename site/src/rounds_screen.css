.columns { --column-width: 19rem }
.rounds { display: grid; grid-template-columns: repeat(auto-fill, minmax(min(19rem, 100%), 1fr)); gap: 1rem; margin-inline: 0; padding: 0; list-style: none }
.card { position: relative; display: flex; flex-direction: column; gap: 0.35rem; margin: 0; padding: 0.75rem }
.card > * { margin: 0 }
.card > .part { margin-top: auto; padding-top: 0.35rem }
.facts { font-size: 0.875rem }

/* The title's link covers its whole card. */
.rounds h3 { font-size: 1.1rem; overflow-wrap: anywhere }
.rounds a { color: inherit; text-decoration: none }
.rounds a::after { content: ""; position: absolute; inset: 0 }
.card:hover { border-color: var(--ring) }

.card > .cover { display: grid; grid-template-columns: repeat(4, 1fr); grid-template-rows: 5.5rem; gap: 0.6rem; margin-bottom: 0.5rem; padding: 0.85rem; border-radius: var(--radius) }
.cover span {
  display: flex; align-items: center; justify-content: center; min-width: 0; padding: 0.2rem; rotate: -2deg;
  background: var(--paper); box-shadow: 0 1px 3px #00000040; color: var(--pencil); font: italic 600 1.75rem var(--font-heading);
}
.cover span:nth-child(even) { rotate: 2deg }
.cover img { width: 100%; height: 100%; object-fit: contain }
