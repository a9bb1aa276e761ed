.points, .remarks { margin: 0; border: 1px solid var(--border); border-radius: var(--radius); background: var(--card) }
.points { padding: 0 1rem; list-style: none }
.points > li { display: flex; flex-wrap: wrap; align-items: baseline; gap: .25rem 1rem; margin: 0; padding-block: .75rem }
.points > li + li { border-top: 1px solid var(--border) }
.remarks { padding: .75rem 1rem }
h3 { flex: 0 0 13rem; margin: 0; font: 600 .9375rem var(--font-sans) }
.comments { display: flex; flex-wrap: wrap; gap: .5rem 1.25rem }
.points .comments { flex: 1 1 18rem }
.comments:empty { display: none }
.comment:has(p) { flex-basis: 100% }
.comment p { margin: 0 0 0 2.25rem; color: var(--muted-foreground) }
.tick { display: grid; grid-template-columns: minmax(0, 1fr) auto; align-items: center; gap: .25rem 0; overflow-wrap: anywhere }
.tick:has(:global(.answer), :global(button)) { flex-basis: 100% }
.tick > :is(p, :global(.answer), :global(form)) { grid-column: 1 / -1 }
.tick > :global(.controls) { grid-area: 1 / 2 }
.tick > :global(.answer) { margin-inline-start: 2.25rem }
.unanswered { flex-grow: 1; margin-inline: -.5rem; padding: .25rem .5rem; border-radius: var(--radius); background: color-mix(in oklab, var(--warning) 12%, transparent) }
.unanswered-count { justify-content: space-between }
.unanswered-count b { font-weight: 600 }

/* A tick stays while its form is open, even if a co-author answers it meanwhile. */
.only-unanswered .tick:not(.unanswered, :has(:global(form))),
.only-unanswered > li:not(:has(.unanswered, :global(form))) { display: none }
.referee { flex-basis: 100%; margin: 0; font: italic 1rem var(--font-heading) }
.referee b { font: 600 .8125rem var(--font-sans); color: var(--muted-foreground) }
.verdict { display: flex; align-items: center; gap: .5rem; margin: .5rem 0 -.375rem; font-weight: 600; color: var(--muted-foreground) }
.verdict.caught { color: var(--sun-text) }
.verdict.missed { color: var(--missed) }
.verdict.headed-off { color: var(--success) }
.points.headed-off { border-inline-start: 4px solid var(--success) }
.points.caught { border-inline-start: 4px solid var(--sun) }
.points.missed { border-inline-start: 4px solid var(--missed) }
