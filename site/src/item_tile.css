.item-tile { gap: 0.75rem; display: flex; flex-direction: column; padding: 1rem }
.item-tile:not(.team-colored) { border: 1px dashed var(--input); background: none; box-shadow: none }
header { display: flex; align-items: start; gap: 0.5rem; margin: 0 }
h3, p { margin: 0 }
h3 { font-size: 1.05rem }
.enter { position: relative; width: 100% }

/* However tall the first tile is, its button shows above a phone's nav. */
@media (width <= 48rem) {
  .item-tile:first-child .enter { position: sticky; bottom: 4rem }
}

.points {
  padding: 0.1rem 0.55rem;
  border-radius: 1rem;
  background: var(--muted);
  font-size: 0.85rem;
  font-weight: 700;
  white-space: nowrap;
}
.team-colored .points { background: var(--team-soft) }

/* A new holder is drawn afresh, so this plays whenever the item changes hands. */
.holder { container-type: inline-size; display: grid; flex: 1; align-content: start; gap: 0.35rem; overflow-wrap: anywhere }
@media (prefers-reduced-motion: no-preference) {
  .holder { animation: arrive 0.4s }
}
@keyframes arrive { from { opacity: 0; translate: 0 0.5rem } }

.hint, .holder .muted { font-size: 0.9rem }
/* A figure shrinks to fit its --length, in characters, on one line. */
.holder .figure { font-size: clamp(1.1rem, 150cqi / var(--length), 2rem) }
.caption { color: var(--muted-foreground); font-size: 0.7rem; font-weight: 700; letter-spacing: 0.08em; text-transform: uppercase }
.caption + p, .entered-as { margin-top: -0.35rem }
.holder .unclaimed { color: var(--muted-foreground); font-size: 1.4rem; font-weight: 400 }
