.areas { display: grid; grid-template-columns: repeat(auto-fit, minmax(min(24rem, 100%), 1fr)); gap: 1.5rem }
fieldset { display: grid; align-content: start; gap: .375rem; margin: 0; padding: 0; border: 0 }
legend { margin-bottom: .5rem; padding: 0; font: 600 1.125rem var(--font-heading) }
.line { display: grid; border: 1px solid var(--border); border-radius: var(--radius); background: var(--card) }
.line:hover { border-color: var(--primary) }
.line.ticked { border-color: var(--primary); background: color-mix(in oklab, var(--primary) 7%, var(--card)) }
.line label { display: flex; align-items: center; gap: .75rem; padding: .625rem .875rem; cursor: pointer }
.line label span { display: grid }
.line b { font-weight: 600 }
.line small { color: var(--muted-foreground); font-weight: 400 }
.line textarea { width: auto; min-height: 2.25rem; margin: 0 .875rem .75rem 2.625rem }
output { margin-inline-end: auto; color: var(--muted-foreground) }
.line em { flex: none; margin-inline-start: auto; font-style: normal }
