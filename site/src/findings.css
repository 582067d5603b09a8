.findings { display: grid; gap: 0.75rem; margin-inline: 0; padding: 0; list-style: none }
.findings:empty { display: none }
.findings > li, .card > *, .side h3, .side p { margin: 0 }
h3, p { overflow-wrap: anywhere }

.pair { display: grid; grid-template-columns: 1fr auto 1fr; align-items: center; gap: 1rem }
.side { display: grid; grid-template-columns: 6.5rem 1fr; align-items: center; gap: 0.9rem }
.side a { color: inherit; text-decoration: none }
.side a:hover { text-decoration: underline }
.swap {
  display: grid; place-items: center; width: 2.25rem; height: 2.25rem; border-radius: 50%;
  background: var(--destructive-fill); color: var(--destructive-foreground);
}

.magnet { display: grid; gap: 0.5rem }
.magnet h3 { display: flex; align-items: center; gap: 0.45rem; color: var(--warning); font-size: 1.15rem }

@media (max-width: 40rem) {
  .pair { gap: 0.5rem }
  .side { grid-template-columns: 1fr; align-self: start }
}
