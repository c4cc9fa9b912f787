.board { display: grid; grid-template-columns: repeat(auto-fill, minmax(10.25rem, 1fr)); gap: 2rem .75rem; margin-block-start: 2rem }
hgroup { margin-block-end: .5rem; padding-block-end: .5rem; border-block-end: 2px solid var(--foreground) }
h2 { font-size: 1.2rem; overflow-wrap: anywhere }
h2 a { color: inherit; text-decoration: none }
h2 a:hover { text-decoration: underline }
ul { margin: 0; padding: 0; list-style: none }
li { margin: 0; padding-block: .125rem }

.style {
  display: flex;
  align-items: center;
  gap: .375rem;
  padding: .5rem .25rem;
  border: 1px solid transparent;
  border-radius: var(--radius);
  color: inherit;
  text-decoration: none;
  transition: opacity .15s, background .15s;
}

.style > span { display: grid; min-width: 0; line-height: 1.3; overflow-wrap: anywhere }
.style strong { font-weight: 500 }
.style small:not(.danger, .warning) { color: var(--muted-foreground) }
.dropped strong { color: var(--muted-foreground); text-decoration: line-through }
.dropped :global(.garment) { opacity: .3 }
.tracing .style:not(.falling) { opacity: .5 }
.falling { border-color: color-mix(in srgb, var(--destructive) 35%, transparent); background: var(--destructive-soft) }
