.to-redraw { overflow-wrap: anywhere }
.reminders { display: grid; grid-template-columns: repeat(auto-fill, minmax(min(17rem, 100%), 1fr)); gap: 0.75rem; margin-inline: 0; padding: 0; list-style: none }
.reminder { display: grid; grid-template-columns: 5.5rem 1fr; align-items: start; gap: 0.9rem; padding: 0.9rem }
.about { display: grid; justify-items: start; gap: 0.2rem }
.reminder, .reminder > *, .about > * { margin: 0 }
.about > button { margin-top: 0.2rem }
.about small { color: var(--muted-foreground) }
.progress { font-weight: 600 }

.pair-reminders { display: grid; gap: 0.5rem; margin-inline: 0; padding: 0; list-style: none }
.pair-reminders li { margin: 0 }
.pair-reminders small { display: block }
