main {
  display: grid;
  grid-template: "stage top" auto "stage side" 1fr / minmax(0, calc(100dvh - 2rem)) clamp(21rem, 40vw, 25rem);
  justify-content: center;
  gap: clamp(0.5rem, 6vh - 1.8rem, 1.5rem) clamp(1rem, 3vw, 2.5rem);
  min-height: 100dvh;
  padding: 1rem 1.5rem;
  overflow-x: clip;
  background: radial-gradient(circle at 36% 48%, #35204f, var(--night) 68%);
}

.stage { grid-area: stage; position: sticky; top: 1rem; align-self: start }
.stage, .side > :global(.stepping) { scroll-margin: 0.25rem }
.side { grid-area: side; display: flex; flex-direction: column; gap: 0.75rem; min-width: 0 }
.marquee { display: flex; align-items: center; justify-content: space-between; gap: 1rem }
hgroup p { margin: 0; color: var(--haze); font-size: 0.75rem; letter-spacing: 0.08em; text-transform: uppercase }
h2 { margin: 0; font-size: 1.5rem; line-height: 1.15 }

/* A small phone on its side has no room to stack them, so the panel gives up some of its width. */
@media (width < 42rem) {
  main { grid-template-columns: minmax(0, calc(100dvh - 2rem)) 50vw; padding-inline: 0.5rem }
}

@media (orientation: portrait), (width < 38rem) and (height >= 28rem) {
  main {
    grid-template: "top" auto "stage" auto "side" 1fr / minmax(0, max(22rem, 100dvh - 14rem));
    gap: 0.5rem;
    padding: 0.5rem 0.75rem 2rem;
  }

  /* On a short screen, the carousel shrinks to leave room for the shade button under it. */
  .stage { position: static; justify-self: center; width: min(100% + 1.2rem, max(13rem, 100dvh - 11.25rem)) }
}

/* Where room is short, the shade button comes before the ring's title. */
@media (orientation: portrait), (width < 42rem) {
  .side > :global(.shade), .side > :global(.victory), .side > :global(.stepping) { order: -1 }
}
