@import "stet/look";

/* The page is the blue of a silicon cell, and whatever has been caught is lit in sunlight. */
@palette { color: #2b4a9b }

:root {
  --font-heading: "Iowan Old Style", Charter, "Bitstream Charter", Georgia, serif;
  --silicon: #14214a;
  --sun: #fbbf24;
  --sun-text: light-dark(#935800, var(--sun));
  --missed: light-dark(#b4234a, #f98ba4);
  --sky: #8fdcf7;
  --sun-and-sky: linear-gradient(135deg, var(--sun) 50%, var(--sky) 50%);
  --on-sun: #3b2600;
}

h2 { font-family: var(--font-heading); font-size: 1.25rem }
.brand svg { color: var(--sun); background: var(--silicon) }
main > hgroup { margin-bottom: 1.5rem }
p.empty { max-width: none; border: 1px dashed var(--input); border-radius: var(--radius) }
form.full-width { max-width: none }
.page-narrow { width: 100%; max-width: 44rem; margin-inline: auto }
.fields { --column-width: 11rem; --gap: 1rem }
.person { display: inline-flex; align-items: center; gap: .5rem; min-width: 0 }
.person .avatar { width: 1.75rem; height: 1.75rem; font-size: .6875rem }
a.person { color: inherit; text-decoration: none }
@media (max-width: 64rem) { .own-name { display: none } }
@media (48rem <= width <= 54rem) { .brand span { display: none } }

/* Signing in */
.welcome { display: grid; min-height: 100dvh; align-items: center; gap: 2rem; padding-bottom: 2rem }
.welcome > .stack { align-self: stretch; justify-content: center; align-content: center; padding: clamp(1.5rem, 6vw, 5rem); color: #dbe4ff; background: var(--silicon) }
.welcome h1 { font-size: clamp(2rem, 4.5vw, 3.25rem); line-height: 1.1; color: white }
.welcome > .stack p { max-width: 30rem; font-size: 1.125rem }
.welcome .logo { width: 3.5rem; height: 3.5rem; color: var(--sun) }
@media (min-width: 50rem) { .welcome { grid-template-columns: 1fr 1fr; padding: 0 } }
.sign-in { width: 100%; max-width: min(24rem, 100vw - 2rem); margin-inline: auto }
.signed-out { visibility: hidden }
.sign-in-again { width: 26rem; border: 0; background: none; box-shadow: none }
.sign-in-again[open] { display: grid; gap: 1rem }
.sign-in-again > .row { order: -1 }
.sign-in-again::backdrop { background: var(--background) }

/* People */
.offer { --gap: .5rem; overflow-wrap: anywhere }
.offer button { max-width: 100%; height: auto; white-space: normal }

/* Papers */
.field { display: grid; gap: .375rem }
.steps { --column-width: 12rem; padding: 0; list-style: none }
.steps li { margin: 0; color: var(--muted-foreground); counter-increment: step }
.steps b { display: block; color: var(--foreground) }
.steps b::before { content: counter(step) ". "; color: var(--sun-text) }
.titled { display: grid; gap: .125rem; padding-block: .25rem }
.titled > a { font-weight: 600 }
.titled > small { color: var(--muted-foreground); font-weight: 400 }
.prose { white-space: pre-line; overflow-wrap: anywhere }
.paper-header { flex-wrap: nowrap; align-items: start }
.paper-header h1 { overflow-wrap: anywhere }
.facts { display: grid; align-items: baseline; grid-template-columns: auto 1fr; gap: .375rem 1rem; margin: 0 }
.facts dt { color: var(--muted-foreground); font-weight: 400 }
.facts dd { margin: 0; overflow-wrap: anywhere }
.paper-body { display: grid; gap: 2.5rem; align-items: start; margin-top: 2rem }
.paper-body > * { min-width: 0 }
.paper-body > aside { --gap: 2rem }
.paper-body > aside > .stack { --gap: .75rem }
@media (min-width: 56rem) { .paper-body { grid-template-columns: 1fr 20rem } }
.reviewers > li { flex-wrap: nowrap; align-items: center }
.reviewers small { flex: none; align-self: center; max-width: 9.5rem; text-align: end }
.foreseen { display: inline-flex; align-items: center; gap: .5rem }
.foreseen .bar { width: 4rem; min-width: 0; height: .5rem }

.answer-at-tick { display: grid; gap: .375rem; margin: 0 .875rem .75rem 2.625rem }

/* The offset keeps the buttons above the navigation, which is at the bottom on a phone. */
form.checklist > footer { position: sticky; bottom: calc(var(--look-bars) - 3.25rem); align-items: center; padding-block: .75rem; border-top: 1px solid var(--border); background: var(--background) }

/* Catches and misses */
.badge.caught { color: var(--sun-text); background: color-mix(in oklab, var(--sun) 22%, transparent) }
.heat-map th:not(:first-child) { text-align: center; white-space: normal }
