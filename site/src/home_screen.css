/* One card has a field more than the other, which mustn't spread out to match. */
.columns > :global(form) { align-content: start }
