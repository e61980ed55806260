/* Half a row shows at the bottom, so that it's plain when there are more. */
.slips { width: 100%; max-height: 10.9rem; margin: 0; padding: 0; border-radius: var(--radius); background: var(--dusk) }
.slips :global(tr) { --row-background: var(--dusk) }
.slips :global(tr:has([aria-current])) { --row-background: #1f4a6b }
.slips :global(:is(th, td)) { height: 2rem; padding-block: 0; padding-inline: 0.7rem 0; background: var(--row-background); text-align: start }
