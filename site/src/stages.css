.steps { display: flex; flex-wrap: wrap; align-items: center; gap: 0.6rem; margin: 0; padding: 0; list-style: none; color: var(--muted-foreground) }
.steps li { display: flex; align-items: center; gap: 0.45rem; margin: 0 }
.steps li + li::before { content: ""; width: clamp(0.5rem, 3vw, 2rem); margin-inline-end: 0.15rem; border-top: 1px solid var(--input) }
.steps li[aria-current] { color: var(--foreground); font-weight: 600 }
.dot { display: grid; place-items: center; width: 1.5rem; height: 1.5rem; border-radius: 50%; background: var(--accent); font-size: 0.8rem }
[aria-current] .dot { background: var(--primary); color: var(--primary-foreground) }
