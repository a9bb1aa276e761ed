.rounds { display: flex; flex-wrap: wrap; gap: .25rem 1.5rem }
a { display: inline-flex; align-items: center; gap: .375rem; overflow-wrap: anywhere }
