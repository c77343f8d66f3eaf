/* The labels of the axes are drawn outside the svg, in its margins. */
svg { display: block; width: calc(100% - 4rem); height: 15rem; margin: 0.75rem 0 2.5rem 3.75rem; overflow: visible }
text { fill: var(--muted-foreground); font-size: 0.75rem }
circle { fill: var(--primary-text) }
line { stroke: var(--ink); stroke-width: 2.5; stroke-linecap: round }
line.grid { stroke: var(--border); stroke-width: 1 }
line.limit { stroke-width: 1.5 }
line.projected { stroke-dasharray: 0.1 6 }
.read, .projected { --ink: var(--primary-text) }
.limit { --ink: var(--destructive) }

figcaption { --gap: 1rem }
.key { display: inline-flex; align-items: center; gap: 0.4rem }
.key::before { content: ""; width: 1.25rem; border-top: 2px solid var(--ink) }
.key.projected::before { border-top-style: dotted }
