@import "stet/look";

/* The build works out the page's colors from this one. `stet doc PAGE-PARTS.look` has the other settings, and the classes. */
@palette { color: #3450a1; gray: warm }

:root {
  --font-heading: "Iowan Old Style", "Palatino Linotype", Georgia, "Liberation Serif", serif;

  /* Paper stays light in dark mode, as the drawings on it do. */
  --paper: #fff;
  --pencil: #2e2b26;
}

section h2, .how h2 { font-family: var(--font-heading); font-size: 1.3rem }
.short-form { max-width: 26rem }
.setup { max-width: 46rem }
.team-question { max-width: none; margin-bottom: 2rem; display: flex; flex-wrap: wrap; flex-direction: row; align-items: center; justify-content: space-between; gap: 0.75rem 2rem; background: var(--selected) }
.team-question > hgroup { flex: 1 1 20rem }
.team-question > * { margin: 0 }
.round-title { overflow-wrap: anywhere }
.panel { display: flex; flex-direction: row; flex-wrap: wrap; align-items: center; gap: 0.75rem 1.5rem; padding-block: 0.75rem }
.panel > * { max-width: none; margin: 0 }
.panel > :first-child { flex: 1 1 16rem }
.hinted { display: grid; gap: 0.35rem; align-content: start }
.hinted > small { color: var(--muted-foreground) }
.flow > .alert { max-width: none }
.brief { max-width: 46rem; white-space: pre-line; overflow-wrap: anywhere }

/* The pinboard that sketches hang on. */
.board {
  margin-inline: 0; padding: clamp(1rem, 3vw, 1.75rem); border-radius: calc(var(--radius) * 1.5); list-style: none;
  background: radial-gradient(var(--border) 1px, transparent 1.5px) 0 0 / 14px 14px, var(--secondary);
}

.wall { display: grid; grid-template-columns: repeat(auto-fill, minmax(min(12.5rem, 42%), 1fr)); gap: 1.75rem 1.25rem }
.sketch { display: grid; gap: 0.5rem; align-content: start; margin: 0; min-width: 0; overflow-wrap: anywhere }
.sketch h3 { margin: 0 }
.roles { --gap: 0.35rem; margin: 0; padding: 0; list-style: none }
.roles > li { margin: 0 }

.sign-in { width: 100%; max-width: 24rem; margin-inline: auto }
.signed-out { visibility: hidden }
.sign-in-again { width: 26rem; border: 0; background: none; box-shadow: none }
.sign-in-again[open] { display: grid; gap: 1rem }
.sign-in-again > .row { order: -1 }
.sign-in-again::backdrop { background: var(--background) }
fieldset[name=code] { display: contents }

.picture-field { display: flex; align-items: center; gap: 1rem; padding: 0.75rem; border: 1px dashed var(--input); border-radius: var(--radius) }
.picture-field img { width: 4rem; height: 5rem; object-fit: contain }
.picture-field > div { display: grid; justify-items: start; gap: 0.35rem }
.picture-field small { color: var(--muted-foreground) }

@media print { .screen-only, .team-question { display: none } }
