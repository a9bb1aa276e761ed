.suggestion { display: grid; gap: 1.5rem 2.5rem }
@media (min-width: 56rem) { .suggestion { grid-template-columns: 2fr 3fr } }
hgroup > small, .ranking > small { font-size: .75rem; font-weight: 600; letter-spacing: .06em; text-transform: uppercase; color: var(--muted-foreground) }
h2 { font-size: 1.625rem; line-height: 1.2 }
hgroup b { color: var(--foreground) }
.row:empty { display: none }
.shares { display: grid; gap: .5rem; margin: 0; padding: 0; list-style: none }
.shares li { display: flex; gap: .625rem; margin: 0 }
.shares li::before { content: ""; flex: none; width: 1rem; height: 1rem; margin-top: .2em; border-radius: .25rem; background: var(--sun); print-color-adjust: exact }
.shares .second::before { background: var(--sky) }
.shares .both::before { background: var(--sun-and-sky) }
.shares small { display: block; color: var(--muted-foreground) }
.ranking { display: grid; gap: .125rem }
.ranking button { display: flex; justify-content: space-between; gap: 1rem; margin-inline: -.5rem; padding: .375rem .5rem; border-radius: .375rem; text-align: start }
.ranking button:hover, .ranking button[aria-pressed=true] { background: var(--muted) }
.ranking b { flex: none; font-weight: 600 }
