.welcome { display: flex; flex-wrap: wrap; align-items: center; gap: 2rem 4rem; padding-block: clamp(0rem, 6vw - 1.5rem, 3.5rem) 2rem }
.pitch { display: grid; flex: 1 1 22rem; gap: 1rem }
.pitch > * { margin: 0 }
.pitch h1 { font-size: clamp(2rem, 5vw, 3.25rem); line-height: 1.05 }
.pitch p { color: var(--muted-foreground); font-size: 1.1rem }

.line-up { display: grid; grid-template-columns: repeat(3, 1fr); gap: 1.25rem; max-width: 32rem }
.suspect {
  display: grid; place-content: center; justify-items: center; gap: 0.75rem; aspect-ratio: 4 / 5; rotate: -3deg;
  background: var(--paper); box-shadow: 0 2px 6px #00000033; color: var(--pencil); font: italic 1.15rem var(--font-heading);
}
.suspect:nth-child(even) { rotate: 2deg }
.suspect :global(svg) { width: 3rem; height: 3rem; stroke-width: 1 }

.how { display: grid; grid-template-columns: repeat(auto-fit, minmax(min(15rem, 100%), 1fr)); gap: 1rem; margin-inline: 0; padding: 0; list-style: none }
.how .card { display: flex; flex-direction: column; gap: 0.5rem; margin: 0 }
.how .card > * { margin: 0 }
.how :global(svg) { width: 1.75rem; height: 1.75rem; color: var(--primary-text) }

@media (max-width: 40rem) { .line-up { display: none } }
