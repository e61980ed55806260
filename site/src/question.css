.question { display: contents }
.question :global(dialog) { margin: auto; padding: min(1.25rem, 20px); overflow: auto }
:is(.half-top, .half-bottom) :global(dialog) { max-height: calc(50dvh - 1rem) }
:is(.half-left, .half-right) :global(dialog) { max-width: calc(50vw - 1rem) }
.half-top :global(dialog) { inset: 0 0 50% }
.half-bottom :global(dialog) { inset: 50% 0 0 }
.half-left :global(dialog) { inset: 0 50% 0 0 }
.half-right :global(dialog) { inset: 0 0 0 50% }
