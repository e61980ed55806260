.confetti { position: absolute; inset: 0; width: 100%; height: 100%; pointer-events: none }
rect { fill: var(--bright); opacity: 0; animation: burst 2.2s cubic-bezier(0.1, 0.8, 0.3, 1) }

@keyframes burst {
  from { translate: 0 0; rotate: 0deg; opacity: 1 }
  75% { opacity: 1 }
}
