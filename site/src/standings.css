ol { display: grid; gap: 0.15rem; margin: 0 -0.5rem; padding: 0; list-style: none }
li { display: flex; align-items: center; gap: 0.6rem; margin: 0; padding: 0.45rem 0.5rem; border-radius: var(--radius) }
li.own { background: color-mix(in oklab, var(--team-soft) 55%, transparent) }
.show-all { display: none }
.standings { scroll-margin-top: 5rem }

/* Where the standings are above the items, a long list would push those out of sight. */
@media (max-width: 59.99rem) {
  .folded li:nth-child(n + 4):not(.own) { display: none }
  .show-all { display: inline-flex }
}

.own-standing {
  display: flex;
  align-items: center;
  gap: 0.6rem;
  padding: 0.45rem 0.75rem;
  border-radius: var(--radius);
  background: var(--team-soft);
}
@media (min-width: 60rem) {
  .own-standing { display: none }
}

.place { min-width: 1ch; color: var(--muted-foreground); font-variant-numeric: tabular-nums }
.total { min-width: 3ch; font: 700 1.5rem var(--font-heading); font-variant-numeric: lining-nums; text-align: end }

.bar { display: flex; height: 0.5rem; margin-block: 0.15rem; overflow: hidden; border-radius: 1rem; background: var(--muted) }
.bar span { transition: width 0.6s }
.safe { background: var(--team) }
.at-risk { background: repeating-linear-gradient(-45deg, var(--team) 0 2px, var(--team-soft) 2px 5px) }

.winners { --gap: 0.5rem; border: 0; background: var(--tape-marks), var(--tape); color: var(--tape-ink); color-scheme: light }
.winners .row { justify-content: center; font-size: 2rem }
.winners h2 { font: 700 2.2rem var(--font-heading) }
