.points { display: grid; gap: .5rem; margin: 0; padding: 0; list-style: none }
.points > li, .remarks { display: flex; flex-wrap: wrap; gap: .5rem 1.25rem; margin: 0; padding: .75rem 1rem; border: 1px solid var(--border); border-radius: var(--radius); background: var(--card) }
h3 { flex-basis: 100%; margin: 0; font: 600 1rem var(--font-sans) }
.comment { display: flex; flex-wrap: wrap; align-items: baseline; gap: .125rem .75rem }
.comment:has(p) { flex-basis: 100% }
.comment p { flex: 1 1 16rem; margin: 0; color: var(--muted-foreground) }
.referee { flex-basis: 100%; margin: 0; font-family: var(--font-heading); font-style: italic }
.referee b { font: 600 .8125rem var(--font-sans); color: var(--muted-foreground) }
.verdict { display: flex; align-items: center; gap: .5rem; margin: .5rem 0 -.375rem; font-weight: 600; color: var(--muted-foreground) }
.verdict.caught { color: var(--sun-text) }
.verdict.missed { color: var(--missed) }
.points.caught > li { border-inline-start: 4px solid var(--sun) }
.points.missed > li { border-inline-start: 4px solid var(--missed) }
