.stars { display: inline-flex; gap: 0.1em; color: #6f659c }
.stars > span { display: flex }
.earned { color: var(--lamplight) }
.earned :global(svg) { fill: currentColor }
