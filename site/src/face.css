svg { overflow: visible; stroke-linejoin: round; stroke-linecap: round }
.head, .hat, .nose { stroke: var(--ink); stroke-width: 3 }
.head { fill: var(--bright) }
.hat { fill: var(--deep) }
.lying .hat { stroke: var(--bright) }
.cheek { fill: white; opacity: 0.4 }
.line { fill: none; stroke: var(--ink); stroke-width: 3.5 }
.eyes { stroke: var(--ink); stroke-width: 7 }
.nose { fill: var(--bright); transform-origin: 52px 60px; animation: grow 600ms cubic-bezier(0.5, 0, 0.5, 1.5) }

@keyframes grow { from { transform: scaleX(0.15) } }
