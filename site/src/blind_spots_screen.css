details { margin: 0; padding: 0; border: 0; border-bottom: 1px solid var(--border) }
summary { display: flex; flex-wrap: wrap; align-items: center; gap: .375rem 1rem; padding-block: .75rem }
summary :global(.bar) { flex: 1 1 8rem; width: auto }
.kind { display: flex; flex: 0 1 21rem; align-items: center; gap: .5rem }
.kind b { font-weight: 600 }
.count { flex: 0 0 7rem; text-align: end; font-weight: 400; font-variant-numeric: tabular-nums; color: var(--muted-foreground) }
details > :is(p, ul) { margin: 0 0 .75rem; color: var(--muted-foreground) }
