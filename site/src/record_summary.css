.summary { display: grid; margin: .25rem 0 0 }
.summary b { font-weight: 600; color: var(--sun-text) }
.summary small { color: var(--muted-foreground) }
