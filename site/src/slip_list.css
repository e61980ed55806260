/* Half a row shows at the bottom, so that it's plain when there are more. */
.slips { width: 100%; max-height: 13rem; margin: 0; padding: 0; border-radius: var(--radius); background: var(--dusk) }
.slips :global(tr) { --row-background: var(--dusk) }
.slips :global(tr:has([aria-current])) { --row-background: #1f4a6b }
.slips :global(:is(th, td)) { height: 2rem; padding-block: 0; padding-inline: 0.7rem 0; background: var(--row-background); text-align: start }

/* The table's own widths are for a whole page, and would push the cost out of this panel. */
.slips :global(table) { table-layout: auto; width: 100% !important; min-width: 0 !important }
.slips :global(:is(col, th)) { width: auto !important; min-width: 0 }
