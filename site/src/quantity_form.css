form { display: grid; justify-items: end; gap: .125rem; width: 11rem; margin-inline-start: auto; white-space: normal }
.entry { display: flex; flex-wrap: wrap; align-items: center; justify-content: end; gap: .375rem }
input { width: 5.5rem; text-align: end; font-variant-numeric: tabular-nums }

/* The button keeps its place, so that the row doesn't jump when typing begins. */
.idle { visibility: hidden }

/* On a phone the row is a card, whose values line up at the start. */
@media (width < 40rem) {
  form { justify-items: start; margin-inline-start: 0 }
  .entry { flex-direction: row-reverse }
}
