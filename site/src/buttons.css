.controls { display: grid; grid-auto-flow: column; grid-auto-columns: 1fr; gap: 0.3rem; container-type: inline-size }
.controls :global(button) { flex-direction: column; gap: 0.25rem; height: 3.5rem; padding: 0; font-size: clamp(0.6rem, 2.9cqw, 0.8rem); touch-action: manipulation }
.controls :global(svg) { width: 1.2rem; height: 1.2rem }

/* With large text, a label takes a second line so that its button stays on the screen. */
button { max-width: 100%; line-height: 1.1; white-space: normal }

.pace { color: var(--haze); font-size: 0.85rem }
.pace > button { margin-left: auto }
