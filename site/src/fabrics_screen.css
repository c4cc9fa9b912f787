.fabrics { display: grid; grid-template-columns: repeat(auto-fill, minmax(min(20rem, 100%), 1fr)); gap: 1rem; outline: none }
.card { display: grid; align-content: start; gap: .875rem }
.card.short { border-color: var(--destructive) }
.title { --swatch-size: 2.75rem; display: flex; align-items: center; gap: .25rem }
.title hgroup { flex: 1; min-width: 0; margin-inline-start: .5rem; gap: 0 }
.title h2 { font-size: 1.25rem }
.supply p { display: flex; justify-content: space-between; gap: 1rem }
.supply strong { flex: none; font-weight: 600 }
.card > * { margin-block: 0 }
ul { --garment-size: 1.75rem; padding: 0; list-style: none }
li { display: flex; align-items: center; gap: .5rem; margin: 0; padding-block: .125rem }
li a { flex: 1; min-width: 0; color: inherit; text-decoration: none; overflow-wrap: anywhere }
li a:hover { text-decoration: underline }
