.tape { direction: ltr }
.track { position: relative; height: 2.9rem; margin-inline: 1.25rem }
.marker { position: absolute; bottom: 0; display: grid; justify-items: center; translate: -50% }
.marker::after { content: ""; height: 0.6rem; border-left: 2px solid var(--foreground) }
.marker :global(.mascot) { border: 2px solid var(--team) }
.marker.waiting :global(.mascot) { border-style: dashed; opacity: 0.7 }

.ends {
  display: flex;
  flex-wrap: wrap;
  column-gap: 0.5rem;
  padding: 0.7rem 0.5rem 0.2rem;
  border-radius: 0.25rem;
  background: var(--tape-marks), var(--tape);
  background-position: 0 0;
  color: var(--tape-ink);
  font-size: 0.85rem;
  font-weight: 700;
  overflow-wrap: anywhere;
}
.ends > :last-child { margin-inline-start: auto }
