@import "stet/look";

@palette { color: #f2b84b }

/* It's always night at the fair. */
:root {
  --font-heading: "Iowan Old Style", "Palatino Linotype", Palatino, Georgia, "Liberation Serif", serif;
  --radius: 0.7rem;

  --night: #120e24;
  --dusk: #1e1838;
  --edge: #3b3263;
  --paper: #fff4dc;
  --ink: #2a1c2e;
  --haze: #b9afd6;
  --brass: #d9a648;
  --lamplight: #ffd980;
  --quarrel: #ff7d6b;
}

body { background: var(--night) }

/* These recolor Stet's buttons and dialogs. */
main.dark {
  --background: var(--night);
  --foreground: var(--paper);
  --card: var(--dusk);
  --popover: var(--dusk);
  --muted: #2a2249;
  --accent: #322a56;
  --secondary: #2a2249;
  --secondary-foreground: var(--paper);
  --border: var(--edge);
  --muted-foreground: var(--haze);
}

/* The panel grows with the carousel on a large screen. */
html { font-size: max(100%, min(2.1vh, 1.25vw)) }

h2, h3 { font-family: var(--font-heading) }

/* Each card's color, as it's drawn on the night and as it's printed on paper. */
.color-red    { --bright: #ff7676; --deep: #b81f2d }
.color-blue   { --bright: #78b0ff; --deep: #1c55b8 }
.color-gold   { --bright: #f7d046; --deep: #826200 }
.color-green  { --bright: #86d662; --deep: #2c7017 }
.color-pink   { --bright: #ff9ed2; --deep: #b8217a }
.color-teal   { --bright: #4fd8cf; --deep: #006d69 }
.color-orange { --bright: #ffa04d; --deep: #ab4a00 }
.color-violet { --bright: #bf9bff; --deep: #6a35c4 }

.name { color: var(--bright); font-weight: 700 }
.true .name { color: var(--deep) }

/* At the bottom of a phone's screen, a notice would cover the buttons. */
@media (orientation: portrait), (height < 28rem) {
  .toasts { --toasts-inset: 0.5rem 0.75rem auto auto }
}

@media (prefers-reduced-motion: reduce) {
  *, ::before, ::after { animation: none !important; transition: none !important }
}
