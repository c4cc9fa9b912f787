.decisions a { color: inherit; font: 400 1.25rem var(--font-heading) }
.decisions small, q { display: block }
q, blockquote { white-space: pre-line; overflow-wrap: anywhere }
.sketches { --garment-size: 2.25rem; white-space: nowrap }
.sketches :global(.garment) { display: inline-block }
.number { min-width: 5.5rem; text-align: end }
