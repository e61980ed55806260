.scoreboard { display: flex; gap: 1rem; margin: 0; text-align: center }
.scoreboard div { display: flex; flex-direction: column-reverse }
dt { color: var(--haze); font-size: 0.75rem; font-weight: 400 }
dd { margin: 0; font: 700 1.75rem / 1.1 var(--font-heading) }
#skips { color: var(--lamplight) }
#skips.over { color: var(--quarrel) }
