.hero {
  display: grid;
  grid-template-columns: repeat(auto-fit, minmax(min(22rem, 100%), 1fr));
  align-items: center;
  gap: 2rem;
  padding-block: min(8vw, 12vh) min(4vw, 6vh);
}
h1 { font: 700 clamp(2.2rem, 5vw, 4rem) / 1.1 var(--font-heading) }
h1 span { display: block; width: fit-content }
.on-tape {
  margin-top: 0.15em;
  padding: 0.1em 0.25em 0.3em;
  border-radius: 0.25rem;
  background: var(--tape-marks), var(--tape);
  color: var(--tape-ink);
  rotate: -1.5deg;
}
.hero p { max-width: 28rem; margin-top: 1.25rem; font-size: 1.15rem }
