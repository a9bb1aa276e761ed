.progress { display: flex; flex-wrap: wrap; align-items: center; gap: 1rem 2rem }
.progress ol { display: flex; flex: 1 1 26rem; gap: .5rem; margin: 0; padding: 0; list-style: none }
.progress li { display: grid; flex: 1; align-content: start; margin: 0; padding-top: .5rem; border-top: 4px solid var(--border); color: var(--muted-foreground) }
.progress li.done { border-color: var(--primary) }
.progress li[aria-current] { border-color: var(--sun); color: var(--foreground) }
.progress small { color: var(--muted-foreground) }
.progress > .row:empty { display: none }
@media (max-width: 30rem) { .progress b { font-size: .8125rem } }
