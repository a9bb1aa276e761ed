.bar { display: flex; gap: 2px; width: 100%; min-width: 8rem; height: 1rem }
i { border-radius: 3px; background: light-dark(#cfd5e3, #454c60); print-color-adjust: exact }
i.caught { background: var(--sun) }
i.missed { background: var(--missed) }
.legend { display: flex; flex-wrap: wrap; gap: .25rem 1.25rem; font-size: .875rem; color: var(--muted-foreground) }
.legend i { display: inline-block; width: .75rem; height: .75rem; margin-inline-end: .375rem }
