@import "stet/look";

@palette { color: #1f4e79; gray: warm; buttons: ink }

/* Ink on newsprint. */
:root {
  --radius: 3px;
  --margin: clamp(1rem, 1.5vw, 2rem);
  --edge: max(var(--margin), (100vw - 96rem) / 2 + var(--margin));
  --font-heading: "Iowan Old Style", Charter, Georgia, "Noto Serif", "Liberation Serif", serif;
  --background: light-dark(#fcfaf4, #171614);
  --paper: var(--background);
  --ink: var(--foreground);
  --pencil: light-dark(#66625b, #b0aba1);
  --wall: light-dark(#3b3833, #8f897d);
  --shaft: light-dark(#fff, #0e0d0c);
  --concrete: light-dark(#dcd5c4, #3a3731);
  --earth: light-dark(#e6dbc2, #2b261d);
  --crane: light-dark(#c79a32, #a5802b);
  --hard-hat: #f6c945;
}

.trade-mechanic { --trade: light-dark(#1f5c99, #6aa9e6) }
.trade-apprentice { --trade: light-dark(#14919b, #4cc9d1) }
.trade-electrician { --trade: light-dark(#c27c00, #eab040) }
.trade-welder { --trade: light-dark(#8a4b2a, #d4936c) }
.trade-drywaller { --trade: light-dark(#7d55a8, #b996e0) }
.trade-fitter { --trade: light-dark(#5f7f1f, #a3c45c) }

h1, h2, .brand { font-family: var(--font-heading); font-weight: 700 }
.shell > header { padding-inline: var(--edge) }
.brand { font-size: 1.2rem }
.kicker {
  color: var(--muted-foreground);
  font: 600 0.72rem var(--font-sans);
  letter-spacing: 0.09em;
  text-transform: uppercase;
}

.sign-in { width: 100%; max-width: 24rem; margin-inline: auto }
.signed-out { visibility: hidden }
.sign-in-again { width: 26rem; border: 0; background: none; box-shadow: none }
.sign-in-again[open] { display: grid; gap: 1rem }
.sign-in-again > .row { order: -1 }
.sign-in-again::backdrop { background: var(--background) }
fieldset[name=code] { display: contents }

/* On a phone, toasts stay clear of the navigation bar. */
@media (width < 48rem) {
  .toasts { --toasts-inset: auto 1rem 4.5rem auto }
}
