.to-do { display: grid; grid-template-columns: repeat(auto-fill, minmax(min(18rem, 100%), 1fr)); gap: 1rem; margin-bottom: 2rem; padding: 0; list-style: none }
.card { position: relative; display: grid; align-content: start; gap: .375rem; margin: 0; padding: 1rem; border-top: 4px solid var(--sun) }
.card.enter_report { border-top-color: var(--input) }
.card:hover { background: var(--muted) }
b { display: flex; align-items: center; gap: .375rem; font-size: .8125rem; font-weight: 600; color: var(--sun-text) }
.enter_report b { color: var(--muted-foreground) }
a { color: inherit; font: 600 1.0625rem/1.3 var(--font-heading); text-decoration: none; overflow-wrap: anywhere }
a::after { content: ""; position: absolute; inset: 0 }
