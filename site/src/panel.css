.panel { display: grid; grid-template-columns: repeat(4, minmax(0, 1fr)); border-radius: .5rem; background: var(--silicon); print-color-adjust: exact }
.panel.small { position: relative; flex: none; align-self: start; gap: 2px; width: 5rem; padding: 5px }
.small i { aspect-ratio: 1; border-radius: 3px; background: #2c3f7d }
.small i.lit { background: var(--sun) }
