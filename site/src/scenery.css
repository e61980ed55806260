.scallop { fill: var(--scallop, #9c2c45); stroke: var(--brass); stroke-width: 2 }
.odd .scallop { fill: #d9c39a }
.stripe { fill: var(--stripe, #63203f) }
.odd .stripe { fill: #352552 }
.rim { fill: none; stroke: #54371c; stroke-width: 20 }
.bulb { fill: var(--lamplight) }
.track { fill: none; stroke: var(--brass); stroke-width: 3; stroke-dasharray: 1 11; stroke-linecap: round; opacity: 0.7 }

.gloom { transition: opacity 1s }
.gloom.festive { opacity: 0 }
.bulb.festive { stroke: #ffd98080; stroke-width: 12; animation: chase 900ms steps(3, jump-none) infinite }
@keyframes chase { to { opacity: 0.3; stroke-width: 0 } }
