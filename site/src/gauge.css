.gauge { position: relative; display: flex; min-width: 6rem; height: .5rem; margin-block: .375rem; background: var(--muted) }
.left, .surplus { background: var(--success) }
.short :is(.left, .surplus) { background: var(--destructive) }
.surplus { opacity: .4 }
.lost { background: repeating-linear-gradient(135deg, var(--muted-foreground) 0 1px, transparent 1px 4px) }
.minimum { position: absolute; inset-block: -.25rem; width: 2px; margin-inline-start: -2px; background: var(--foreground) }
