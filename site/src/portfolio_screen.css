.badges { --gap: 0.35rem }
.history { display: grid; gap: 0.75rem; padding-top: 0.5rem; border-top: 1px solid var(--input) }
.history > *, .history li { margin: 0 }
.history ol { display: grid; grid-template-columns: repeat(auto-fill, 7rem); gap: 1rem 0.5rem; padding: 0; list-style: none }
