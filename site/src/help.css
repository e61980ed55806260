.sides { display: grid; grid-template-columns: repeat(auto-fit, minmax(8.5rem, 1fr)); gap: 0.6rem }
.sides > div { display: flex; align-items: center; gap: 1rem; padding: 0.6rem 0.8rem; border-radius: var(--radius) }
.sides p { margin: 0; font: 1.1rem / 1.15 var(--font-heading) }
.side-up { background: var(--paper); color: var(--ink) }
.side-down { background: var(--night); box-shadow: inset 0 0 0 1px var(--edge) }
.side-down .portrait { margin-right: 0.5rem }
.portrait { flex: 0 0 clamp(2.4rem, 10vw, 3.6rem) }
ol { display: grid; gap: 0.6rem; padding-left: 1.3rem }
li { margin: 0 }
h3 { margin: 0.6rem 0 0; font-size: 1.1rem }
li b, h3 + p b { color: var(--lamplight) }
.keys { padding-top: 0.8rem; border-top: 1px solid var(--edge) }

@media (hover: none) and (pointer: coarse) { .keys { display: none } }
