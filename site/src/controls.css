.controls { display: grid; grid-auto-flow: column; grid-auto-columns: 1fr; gap: 0.3rem }
.controls button { flex-direction: column; gap: 0.25rem; height: 3.5rem; padding: 0; font-size: 0.75rem; touch-action: manipulation }
.controls :global(svg) { width: 1.2rem; height: 1.2rem }
.pace { color: var(--haze); font-size: 0.85rem }
.pace > button { margin-left: auto }
