.count { display: flex; align-items: center; gap: .5rem }
.count small { width: 3.25rem; color: var(--muted-foreground); line-height: 1.2 }
.ring { display: grid; place-items: center; width: 3.75rem }
.ring > * { grid-area: 1 / 1 }
.ring strong { font: 700 1.45rem var(--font-heading) }
svg { width: 100%; height: auto; rotate: -90deg }
circle { fill: none; stroke: var(--border); stroke-width: 3.5 }
circle.shared { stroke: var(--primary-text) }
