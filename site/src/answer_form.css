.answer { display: grid; gap: .25rem; padding-inline-start: .75rem; border-inline-start: 2px solid var(--border); overflow-wrap: anywhere }
.answer small { color: var(--muted-foreground) }
.controls { display: inline-flex; align-items: center; gap: .75rem; margin-inline-start: .75rem }
form { gap: .75rem; max-width: none; margin: .25rem 0 0; padding: .75rem; border-radius: var(--radius); background: var(--muted) }
fieldset { display: flex; flex-flow: row wrap; gap: .25rem 1.25rem; margin: 0; padding: 0; border: 0 }
fieldset label { min-height: 2rem; align-items: center }
form .row { --gap: .5rem }
