.totals { display: flex; justify-content: space-around; margin: 0 }
.totals div { display: flex; align-items: baseline; gap: 0.4rem }
dt { color: var(--haze); font-size: 0.85rem; font-weight: 400 }
dd { margin: 0; font: 700 1.3rem / 1.1 var(--font-heading) }
