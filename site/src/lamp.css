.paused { transition: rotate 220ms ease-out }
.light, .hood, .shadow { transition: opacity 80ms }
.stud { fill: var(--bright); stroke: var(--night); stroke-width: 3 }
.shadow { fill: #0a071690; stroke: var(--haze); stroke-width: 2; stroke-dasharray: 6 8; opacity: 0 }
.arm { stroke: var(--brass); stroke-width: 12 }
.glass { fill: #fff8dd }
.filament { fill: none; stroke: #f29a2e; stroke-width: 3; stroke-linejoin: round }
.cup { fill: var(--brass); stroke: #54371c; stroke-width: 3 }
.hood { fill: #2c2560; stroke: var(--haze); stroke-width: 4; opacity: 0 }

.shaded .light { opacity: 0 }
.shaded .hood, .shaded .shadow { opacity: 1 }
