@import "stet/look";

@palette { color: #8a5a2b; gray: warm; buttons: ink }

:root {
  --radius: 4px;
  --loss: light-dark(#b3261e, #f2867d);
  --loss-edge: light-dark(#e6b8b0, #6b3530);
  --loss-tint: light-dark(#fdf3f0, #2c1a18);
  --font-heading: "Bodoni 72", Didot, "Bodoni MT", Georgia, "Liberation Serif", serif;
}

h1 { font-size: 2.4rem; font-weight: 400; line-height: 1.1 }
h2 { font-size: 1.5rem; font-weight: 400 }
.brand { font: italic 400 1.3rem var(--font-heading) }
.account { display: flex; align-items: center; gap: .5rem; color: inherit; text-decoration: none }

.beginning { --garment-size: 5rem; gap: 1rem; padding-block: 4rem }
.form-dialog { width: 34rem }
.form-dialog > h2 { margin-block-end: 1rem }
.team { --column-width: 26rem; --gap: 3rem }

.sign-in { width: 100%; max-width: 24rem; margin-inline: auto }
.signed-out { visibility: hidden }
.sign-in-again { width: 26rem; border: 0; background: none; box-shadow: none }
.sign-in-again[open] { display: grid; gap: 1rem }
.sign-in-again > .row { order: -1 }
.sign-in-again::backdrop { background: var(--background) }
fieldset[name=code] { display: contents }
