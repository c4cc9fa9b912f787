figure { margin: 1.5rem 0 0; padding: 1rem; border: 1px solid var(--border); border-radius: var(--radius); background: var(--card) }
figure :global(.zoomable-frame) { background: none }

/* The padding leaves room for the buttons that zoom. */
.threads { display: block; width: 100%; margin-inline: auto; padding-block-end: 2.5rem }

/* The picture starts zoomed in here, so it's kept in the middle of a frame that's tall enough. */
@media (width < 48rem) { .threads { min-height: min(var(--full-height) + 4rem, 65vh); padding-block: 2rem } }

text { fill: var(--foreground); font-size: 12px; text-anchor: middle; paint-order: stroke; stroke: var(--card); stroke-width: 4 }
.round { fill: var(--muted-foreground); font-size: 11px; font-weight: 600; letter-spacing: .08em; text-transform: uppercase }
.short { fill: var(--destructive) }
.thread { fill: none; stroke: var(--destructive); stroke-width: 1.25 }
.thread.partner { stroke-dasharray: 4 3 }

@media (width >= 48rem) { figcaption { margin-block-start: -1.5rem } }
figcaption { display: flex; flex-wrap: wrap; gap: .25rem 1.5rem; color: var(--muted-foreground); font-size: .8rem }
.key::before { content: ""; display: inline-block; width: 1.5rem; margin-inline-end: .5rem; border-top: 1px solid var(--destructive); vertical-align: middle }
.key.partner::before { border-top-style: dashed }
