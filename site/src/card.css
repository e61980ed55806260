/* Sizes here are in hundredths of the carousel's width. */
.seat {
  position: absolute;
  width: 24.6cqw;
  height: 22cqw;
  margin: 0;
  translate: -50% -50%;
  perspective: 90cqw;
}

.roomy { scale: 1.1 }

.placard {
  display: grid;
  /* The second row has room for four lines, which the longest statements take in a wide font. */
  grid-template: 6.8cqw 1fr / 1fr 7.6cqw;
  gap: 0;
  width: 100%;
  height: 100%;
  padding: 0.7cqw 1cqw 1.7cqw;
  border: 0.4cqw solid var(--bright);
  border-radius: 2cqw;
  box-shadow: 0 0.8cqw 2cqw #000a;
  font-family: var(--font-heading);
  font-weight: 400;
  line-height: 1.06;
  white-space: normal;
  cursor: pointer;
  touch-action: manipulation;
}

/* The two sides have an animation each, so that changing sides starts it afresh. */
.true { background: var(--paper); color: var(--ink); animation: flip-to-true 380ms ease-out }
.false { background: #17112b; color: var(--paper); animation: flip-to-false 380ms ease-out }
@keyframes flip-to-true { from { transform: rotateY(-110deg) scale(1.1) } }
@keyframes flip-to-false { from { transform: rotateY(110deg) scale(1.1) } }

.heading { display: grid; align-content: center; justify-items: start; gap: 0.3cqw; padding-left: 0.4cqw }
.heading .name { font-size: 3.2cqw }
.value { font: 700 1.9cqw / 1 var(--font-sans); letter-spacing: 0.14em; text-transform: uppercase }
.portrait { margin: -2.4cqw -0.6cqw 0 -1.4cqw }
.statement { grid-column: 1 / -1; align-self: center; font-size: 2.8cqw; text-align: center; text-wrap: balance }

.standing, .guess {
  position: absolute;
  display: flex;
  align-items: center;
  gap: 0.3em;
  padding: 0.25em 0.7em;
  border-radius: 1em;
  color: var(--night);
  font-size: 1.7cqw;
  font-weight: 700;
  line-height: 1;
  white-space: nowrap;
  pointer-events: none;
}

.guess { top: 0; left: 0.6cqw; border-radius: 0.3em; background: #fdf08a; translate: 0 -78%; rotate: -3deg }
.guess.clashes { background: var(--quarrel) }
.standing { bottom: 0; left: 50%; background: var(--quarrel); translate: -50% 45% }
.standing.agrees { background: #1d4a3c; color: #b9f5d3 }

.next .placard:not(:focus-visible) { outline: 0.35cqw dashed var(--lamplight); outline-offset: 0.45cqw }

/* This shows for a moment what the lamp did, whatever the shade has done since. */
.visit {
  position: absolute;
  inset: 0;
  display: grid;
  place-items: center;
  border-radius: 2cqw;
  opacity: 0;
  pointer-events: none;
}

.lit { background: #ffe9a840; box-shadow: 0 0 6cqw 2cqw #ffd980c0; animation: fade 900ms ease-out }
.shaded { background: #241d55e0; font: italic 700 4.4cqw var(--font-heading); animation: fade 1100ms ease-in }
@keyframes fade { from { opacity: 1 } }

@container (width < 34rem) {
  .statement { font-size: 3.1cqw; line-height: 1 }
  .heading .name { font-size: 3.4cqw }
  .value { font-size: 2.4cqw; letter-spacing: 0.06em }
  .standing, .guess { font-size: 2.3cqw; padding-block: 0.15em }
  .placard { grid-template-rows: 6.5cqw 1fr; padding: 0.5cqw 0.7cqw 1.7cqw }
}
