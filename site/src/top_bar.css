header { grid-area: top; display: flex; flex-wrap: wrap; align-items: center; container-type: inline-size }
h1 { margin: 0 auto 0 0; color: var(--lamplight); font-size: min(8cqw - 0.5rem, 1.7rem); font-style: italic; white-space: nowrap }
button:not(.icon) { padding-inline: 0.5rem }
p { flex-basis: 100%; margin: 0; color: var(--haze); font-size: clamp(0.7rem, 3.5cqw, 0.875rem); line-height: 1.3 }
