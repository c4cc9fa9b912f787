ol, ul { margin: 0; padding: 0; list-style: none }
li { margin: 0 }
strong { font-weight: 600 }
small { display: block; color: var(--muted-foreground) }

/* A thread runs down through the rounds, with a knot at each. */
.rounds { margin-block-start: 1.25rem }
.rounds > li { position: relative; margin-inline-start: .375rem; padding: 0 0 1.25rem 1.5rem; border-inline-start: 1px dashed var(--destructive) }
.rounds > li:last-child { border-color: transparent }
.rounds > li::before { content: ""; position: absolute; inset: 0 auto auto -.375rem; width: .7rem; height: .7rem; border-radius: 50%; background: var(--destructive) }
h3 { margin-block-end: .625rem; font: 600 .75rem/1 var(--font-sans); letter-spacing: .08em; text-transform: uppercase }

.link-row { display: grid; grid-template-columns: repeat(auto-fit, minmax(min(15rem, 100%), 1fr)); margin-block-start: .5rem; border: 1px solid var(--border); border-radius: var(--radius); background: var(--card) }
.cause { --swatch-size: 1.125rem; display: grid; align-content: center; gap: .25rem; padding: .75rem 1rem; background: var(--destructive-soft) }
.cause p { display: flex; align-items: center; gap: .5rem; overflow-wrap: anywhere }
ul { align-self: center; padding: .25rem 1rem .25rem .5rem }
ul > li { display: flex; align-items: center; gap: .5rem; padding-block: .25rem }
ul > li > div { flex: 1; min-width: 0; overflow-wrap: anywhere }
