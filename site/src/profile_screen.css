.profile-header { --gap: 1.25rem; flex-wrap: nowrap }
.scores > li { display: grid; grid-template-columns: minmax(0, 12rem) 1fr 3.5rem; align-items: center; gap: .75rem }
.scores :global(.bar) { align-self: center; min-width: 4rem }
.count { text-align: end; font-variant-numeric: tabular-nums; color: var(--muted-foreground) }
.list .reviewed { display: flex; flex-flow: row wrap; gap: .375rem }
.reviewed > a { flex-basis: 100%; font-weight: 600 }
h2:not(:first-child) { margin-top: 1.5rem }
