.panel { width: min(44rem, 100vw - 1.5rem); max-width: none }
header { display: flex; align-items: center; justify-content: space-between }
h2 { margin: 0; color: var(--lamplight); font-size: 1.5rem }
