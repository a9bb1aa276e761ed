.cards { display: grid; grid-template-columns: repeat(auto-fill, minmax(min(20rem, 100%), 1fr)); gap: 1rem; padding: 0; list-style: none }
.card { position: relative; display: grid; grid-template: auto 1fr / auto 1fr; gap: .75rem 1rem; margin: 0; padding: 1rem }
.card:hover { border-color: var(--primary) }
.card > :global(.panel) { z-index: 1 }
.card h2 { display: flex; flex-wrap: wrap; align-items: center; gap: .5rem; font-size: 1.125rem }
.card a { color: inherit; text-decoration: none; overflow-wrap: anywhere }
.card a::after { content: ""; position: absolute; inset: 0 }
.strengths { display: flex; grid-column: 1 / -1; flex-wrap: wrap; align-content: start; gap: .25rem; margin: 0 }
.heat { display: block; min-width: 4rem; padding: .25rem .5rem; border-radius: .375rem; text-align: center; font-variant-numeric: tabular-nums; print-color-adjust: exact }
.heat.untested { color: var(--muted-foreground) }
.heat.level-0 { color: var(--muted-foreground); background: var(--muted) }
.heat.level-1 { background: color-mix(in oklab, var(--sun) 18%, transparent) }
.heat.level-2 { background: color-mix(in oklab, var(--sun) 42%, transparent) }
.heat.level-3 { color: var(--on-sun); background: var(--sun); font-weight: 600 }
