section { --swatch-size: 1.5rem }
header { display: flex; flex-wrap: wrap; align-items: center; justify-content: space-between; gap: .5rem 1rem }
header h2 { min-width: 0; margin: 0 }
.total { max-width: none; text-align: end }
.total small { display: block; color: var(--muted-foreground) }
.pictured small.at-risk { color: var(--warning) }
