.victory {
  display: grid;
  justify-items: center;
  gap: 0.4rem;
  padding: 1.1rem 1rem 1.25rem;
  border: 1px solid var(--brass);
  border-radius: 1.1rem;
  background: radial-gradient(circle at top, #53364a, var(--dusk) 70%);
  text-align: center;
  animation: arrive 450ms cubic-bezier(0.3, 1.5, 0.5, 1);
}

@keyframes arrive { from { opacity: 0; scale: 0.9 } }

.award { font-size: 2.1rem; line-height: 1 }
h2 { margin: 0; font-size: 1.75rem }
p { margin: 0 0 0.5rem; color: var(--haze) }

/* The buttons go three to a row, or fewer if their text is large. */
fieldset { display: flex; flex-flow: row wrap; gap: 0.4rem; width: 100%; margin: 0; padding: 0; border: 0; scroll-margin: 0.9rem }
button { flex: 1 0 26%; padding-inline: 0.25rem; touch-action: manipulation }

/* On a short screen, the score takes one line, to leave room for the buttons. */
@media (orientation: portrait) and (height < 48rem), (height < 28rem) {
  .victory { display: flex; flex-wrap: wrap; align-items: center; justify-content: center; gap: 0.3rem 0.6rem; padding: 0.6rem }
  .award, h2 { font-size: 1.3rem; line-height: 1.15 }
  .award { display: flex }
  p { flex-basis: 100%; margin: 0 0 0.15rem; font-size: 0.85rem; line-height: 1.3 }
}
