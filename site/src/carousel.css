.carousel { position: relative; aspect-ratio: 1; container-type: inline-size; user-select: none }
.carousel > svg { display: block; width: 100%; height: auto }
ol { margin: 0; padding: 0; list-style: none }

.hub { fill: var(--night); stroke: var(--brass); stroke-width: 5 }
.hub.settled { fill: #1d4a3c; stroke: #b9f5d3 }
text { text-anchor: middle }
.tally { fill: var(--paper); font: 700 62px var(--font-heading) }
.caption { fill: #d9d2ee; font-size: 24px }

/* A review turns the floor blue, and the best way green. Each has its name in the corner that no card reaches. */
.reviewed { --tint: #8fd3ff; --stripe: #1f4a6b; --scallop: #2c6c9c }
.best-way { --tint: #b9f5d3; --stripe: #1d5a43; --scallop: #2c8a5f }

.banner {
  position: absolute;
  top: 1cqw;
  left: 2cqw;
  max-width: 32cqw;
  margin: 0;
  padding: 0.3em 0.6em;
  border-radius: 0.4em;
  background: var(--tint);
  color: var(--night);
  font: 700 max(3.4cqw, 0.6rem) / 1.1 var(--font-heading);
}

.banner small { display: block; color: inherit; font: inherit; font-size: 0.8em }
