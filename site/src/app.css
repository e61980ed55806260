main {
  display: grid;
  grid-template: "stage top" auto "stage side" 1fr / minmax(0, calc(100dvh - 2rem)) 25rem;
  justify-content: center;
  gap: 0.75rem 2.5rem;
  min-height: 100dvh;
  padding: 1rem 1.5rem;
  overflow-x: clip;
  background: radial-gradient(circle at 36% 48%, #35204f, var(--night) 68%);
}

.stage { grid-area: stage; position: sticky; top: 1rem; align-self: start }
.side { grid-area: side; display: flex; flex-direction: column; gap: 0.75rem; min-width: 0 }
.marquee { display: flex; align-items: center; justify-content: space-between; gap: 1rem }
hgroup p { margin: 0; color: var(--haze); font-size: 0.75rem; letter-spacing: 0.08em; text-transform: uppercase }
h2 { margin: 0; font-size: 1.4rem }

@media (max-width: 52rem) and (orientation: portrait) {
  main {
    grid-template: "top" auto "stage" auto "side" 1fr / minmax(0, 40rem);
    gap: 0.5rem;
    padding: 0.5rem 0.75rem 2rem;
  }

  .stage { position: static; margin-inline: -0.6rem }
}
