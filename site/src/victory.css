.victory {
  display: grid;
  justify-items: center;
  gap: 0.4rem;
  padding: 1.1rem 1rem 1.25rem;
  border: 1px solid var(--brass);
  border-radius: 1.1rem;
  background: radial-gradient(circle at top, #53364a, var(--dusk) 70%);
  text-align: center;
  animation: arrive 450ms cubic-bezier(0.3, 1.5, 0.5, 1);
}

@keyframes arrive { from { opacity: 0; scale: 0.9 } }

.award { font-size: 2.1rem; line-height: 1 }
h2 { margin: 0; font-size: 1.75rem }
p { margin: 0 0 0.5rem; color: var(--haze) }
.row { justify-content: center; margin: 0; padding: 0; border: 0; --gap: 0.5rem }
