.totals { display: flex; flex-wrap: wrap; justify-content: space-around; gap: 0.2rem 0.8rem; margin: 0 }
.totals div { display: flex; align-items: baseline; gap: 0.4rem }
dt { color: var(--haze); font-size: 0.85rem; font-weight: 400 }
dd { margin: 0; font: 700 1.3rem / 1.1 var(--font-heading) }
p { margin: 0; padding: 0.6rem 0.9rem; border-radius: var(--radius); background: var(--dusk); font-size: 0.875rem; line-height: 1.35 }
.faultless { color: var(--haze); text-align: center }

/* This keeps its height as its words change, so that nothing below it moves. */
#moment { box-sizing: content-box; min-height: 2.7em }

.choices { display: flex; flex-wrap: wrap; gap: 0.3rem }
.choices > :global(button) { flex: 1 0 auto }
.choices small { flex-basis: 100%; color: var(--haze); font-size: 0.75rem; text-align: end }
