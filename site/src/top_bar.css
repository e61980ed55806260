header { grid-area: top; display: flex; flex-wrap: wrap; align-items: center }
h1 { margin: 0 auto 0 0; color: var(--lamplight); font-size: clamp(1.05rem, 5vw, 1.6rem); font-style: italic; white-space: nowrap }
button:not(.icon) { padding-inline: 0.5rem }
p { flex-basis: 100%; margin: 0; color: var(--haze); font-size: 0.875rem; line-height: 1.3 }
