@import "stet/look";

@palette { color: #8a5a2b; gray: warm; buttons: ink }

:root {
  --radius: 4px;
  --font-heading: "Bodoni 72", Didot, "Bodoni MT", Georgia, "Liberation Serif", serif;
}

h1 { font-size: 2.4rem; font-weight: 400; line-height: 1.1 }
h2 { font: 400 1.45rem/1.2 var(--font-heading) }
main, dialog { overflow-wrap: anywhere }
.stats dd:first-of-type { font-weight: 400 }
main > .stats { margin-block: 1.75rem }
p.alert { max-width: none }
.brand { font: italic 400 1.3rem var(--font-heading) }
.account { display: flex; align-items: center; gap: .5rem; color: inherit; text-decoration: none }

.beginning { --garment-size: 5rem; gap: 1rem; padding-block: 4rem }
.style-picker { width: 22rem; max-width: 100% }
.with-aside { display: grid; grid-template-columns: minmax(0, 1fr); gap: 2.5rem; margin-block-start: 2rem }
.with-aside section > .list { margin-block-start: .25rem }
.with-aside > aside { display: grid; grid-template-columns: minmax(0, 1fr); align-content: start; gap: 2rem }
.with-aside small { white-space: normal }
@media (width >= 60rem) { .with-aside { grid-template-columns: minmax(0, 1fr) 20rem } }
.list small.success { color: var(--success) }
.list small.warning { color: var(--warning) }

/* This stays in view, since the button that cuts is further down the page. */
.change { position: sticky; top: 3.75rem; z-index: 2; display: flex; align-items: center; justify-content: space-between; gap: 1rem }
.change > p { max-width: none }
.change > button { flex: none }

.pictured { display: flex; align-items: center; gap: .625rem; padding-block: .125rem }
.pictured a { color: inherit; font-weight: 600; text-decoration: none }
.pictured a:hover { text-decoration: underline }
:is(.pictured, .two-lines) small { display: block; color: var(--muted-foreground); font-weight: 400 }
.struck { color: var(--muted-foreground); text-decoration: line-through }
.form-dialog { width: 36rem }
.form-dialog > h2 { margin-block-end: 1rem }
.pair { display: grid; grid-template-columns: 1fr 1fr; gap: 1rem }
.partner-field { --gap: .375rem }
.partner-field input { width: 100% }

/* Radio buttons that are drawn as pictures. */
.tiles { display: flex; flex-flow: row wrap; gap: .25rem }
.tiles label { position: relative; display: flex; padding: .2rem; border: 1px solid transparent; border-radius: var(--radius) }
.tiles input { position: absolute; inset: 0; width: 100%; height: 100%; margin: 0; opacity: 0; cursor: pointer }
.tiles label:has(:checked) { border-color: var(--foreground); background: var(--secondary) }
.tiles label:has(:focus-visible) { outline: 2px solid var(--ring) }

.team { --column-width: 26rem; --gap: 3rem }

.account-forms { align-items: start }
.welcome { --garment-size: 4.25rem; display: grid; justify-items: center; gap: .75rem; padding-block: 8vh 2rem; text-align: center }
.welcome > * { margin-block: 0 }
.sign-in { width: 100%; max-width: 24rem; margin-inline: auto }
.signed-out { visibility: hidden }
.sign-in-again { width: 26rem; border: 0; background: none; box-shadow: none }
.sign-in-again[open] { display: grid; gap: 1rem }
.sign-in-again > .row { order: -1 }
.sign-in-again::backdrop { background: var(--background) }
fieldset[name=code] { display: contents }
