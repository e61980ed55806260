.paused { transition: rotate 220ms ease-out }
.light, .hood, .glass { transition: opacity 80ms, fill 80ms }
.arm { stroke: var(--brass); stroke-width: 12 }
.glass { fill: #fff8dd }
.filament { fill: none; stroke: #f29a2e; stroke-width: 3; stroke-linejoin: round }
.cup { fill: var(--brass); stroke: #54371c; stroke-width: 3 }
.hood { fill: #2c2560; stroke: var(--haze); stroke-width: 4; opacity: 0 }

.shaded .light { opacity: 0 }
.shaded .hood { opacity: 1 }
