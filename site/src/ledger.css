.ledger { margin: 0; padding: 0.7rem 0.9rem; border-radius: var(--radius); background: var(--dusk) }
svg { display: block; width: 100%; height: auto }
text { fill: var(--haze); font-size: 10px }
.lap { text-anchor: middle }
.name { fill: var(--bright); font-size: 11px }
.rule { stroke: var(--edge) }
.cursor { fill: var(--dusk); stroke: var(--lamplight); stroke-dasharray: 3 2 }
.mark rect { fill: var(--night); stroke: var(--bright); stroke-opacity: 0.6 }
.shows-true rect { fill: var(--bright) }
.cross { stroke: var(--paper); stroke-width: 2.4; stroke-linecap: round }
.shows-true .cross { stroke: var(--night) }
.best-way { fill: #2c8a5f }
.slip { fill: white; stroke: var(--night); stroke-width: 2; stroke-linejoin: round; paint-order: stroke }
figcaption { margin-top: 0.5rem; color: var(--haze); font-size: 0.8rem }
#circle { color: var(--lamplight) }
