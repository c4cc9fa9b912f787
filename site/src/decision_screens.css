.decisions > li { align-items: center; margin: 0; padding-block: 1rem; border-block-start: 1px solid var(--border) }
.decisions a { color: inherit; font: 400 1.3rem/1.5 var(--font-heading); text-decoration: none }
.decisions a:hover { text-decoration: underline }
blockquote { padding-inline-start: 1rem; border-inline-start: 2px solid var(--primary-text); color: inherit; font: italic 1.2rem var(--font-heading) }
.decisions small, q { display: block }
q, blockquote { white-space: pre-line; overflow-wrap: anywhere }
.sketches { --garment-size: 2.25rem; white-space: nowrap }
.sketches :global(.garment) { display: inline-block }
.number { min-width: 5.5rem; text-align: end }
