/* A narrow phone's card has little room beside its labels. */
@media (width < 22rem) {
  .claims :global(:is(.figures, .entered-as)) { font-size: 0.8rem }
}

/* On a tablet, the columns share the room that there is, and a claim's buttons are stacked. */
@media (48rem < width < 70rem) {
  .claims :global(table) { table-layout: fixed; width: 100% }
  .claims :global(:is(th, td)) { min-width: 0; padding-inline: 0.4rem; white-space: normal }
  /* The table gives this column its width in a style attribute. */
  .claims :global(th:last-child) { width: 7.5rem !important }
  /* This is Measurement, unless a column is hidden, which leaves more room anyway. */
  .claims :global(th:nth-child(3):nth-last-child(4)) { width: 9rem }
  .claims :global(.team-name) { flex-wrap: wrap; row-gap: 0 }
  .claims :global(.find-buttons) { flex-direction: column; align-items: stretch; padding-block: 0.5rem }
  .claims :global(.figures) { --entered-as: block; --comma: none }
  .claims :global(.figures > strong) { margin: 0 } /* so that it's flush right */
}

/* Only very long figures wrap here, and a comma is only clipped from a line that's flush left. */
@media (width >= 70rem) {
  .claims :global(.figures) { width: max-content; max-width: 14rem; margin-inline-start: auto; text-align: start }
}
