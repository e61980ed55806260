.carousel { position: relative; aspect-ratio: 1; container-type: inline-size; user-select: none }
.carousel > svg { display: block; width: 100%; height: auto }
ol { margin: 0; padding: 0; list-style: none }

.hub { fill: var(--night); stroke: var(--brass); stroke-width: 5 }
.hub.settled { fill: #1d4a3c; stroke: #b9f5d3 }
text { text-anchor: middle }
.tally { fill: var(--paper); font: 700 62px var(--font-heading) }
.caption { fill: #d9d2ee; font-size: 24px }
