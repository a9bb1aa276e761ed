.panel { display: grid; grid-template-columns: repeat(4, minmax(0, 1fr)); border-radius: .5rem; background: var(--silicon); print-color-adjust: exact }
.panel.small { position: relative; flex: none; align-self: start; gap: 2px; width: 5rem; padding: 5px }
.small i { aspect-ratio: 1; border-radius: 3px; background: #2c3f7d }
.small i.lit { background: var(--sun) }
.panel.large { grid-auto-rows: 1fr; gap: .375rem; margin: 0; padding: .625rem; border-radius: .875rem; list-style: none }
.large li { display: flex; flex-direction: column; justify-content: space-between; gap: .25rem; min-height: 5.5rem; margin: 0; padding: .625rem; border-radius: .5rem; color: var(--on-sun); font-size: .875rem; line-height: 1.25 }
.large b { font-weight: 600 }
.large small { font-size: .75rem; color: inherit; overflow-wrap: anywhere }
.large .first { background: var(--sun) }
.large .second { background: var(--sky) }
.large .both { background: var(--sun-and-sky) }
.large .gap { color: white; background: #2c3f7d }
.large .gap small { color: #ffc2cf }
.large .not_raised { color: #a3b1de; border: 1px dashed #3a4e90 }
@media (max-width: 34rem) {
  .panel.large { grid-template-columns: repeat(2, minmax(0, 1fr)) }
  .large li { min-height: 3.5rem }
}
