.rounds, .how { display: grid; gap: 1rem; margin: 0; padding: 0; list-style: none }
.rounds { grid-template-columns: repeat(auto-fill, minmax(min(19rem, 100%), 1fr)) }
.how { grid-template-columns: repeat(auto-fit, minmax(min(15rem, 100%), 1fr)) }
.card { position: relative; display: flex; flex-direction: column; gap: 0.5rem; margin: 0 }
.how :global(svg) { width: 1.75rem; height: 1.75rem; color: var(--primary-text) }

/* The title's link covers its whole card. */
.rounds h3 { font-size: 1.2rem; overflow-wrap: anywhere }
.rounds a { color: inherit; text-decoration: none }
.rounds a::after { content: ""; position: absolute; inset: 0 }
.rounds .card:hover { border-color: var(--ring) }
.facts { font-size: 0.875rem }
.card > :global(*) { margin: 0 }
.card > .part { margin-top: auto; padding-top: 0.5rem }
