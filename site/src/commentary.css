.commentary { display: grid; gap: 0.4rem; padding: 0.7rem 0.9rem; border-radius: var(--radius); background: var(--dusk) }
.line { display: grid; grid-template-columns: 2.9rem 1fr; align-items: baseline; margin: 0; font-size: 0.875rem; line-height: 1.35 }

/* Both lines keep their height as their words change, so that nothing below them moves. */
.line { min-height: 2.7em }

.label { color: var(--haze); font-size: 0.7rem; font-weight: 700; letter-spacing: 0.08em; text-transform: uppercase }
.tip { color: var(--haze) }
.hint, .hint .label { color: var(--lamplight) }
