.steps {
  display: grid;
  grid-template-columns: repeat(auto-fit, minmax(min(13rem, 100%), 1fr));
  gap: 1.25rem;
  padding: 0.5rem 0;
  list-style: none;
}
.steps li { position: relative; margin: 0; padding-inline-start: 2.6rem }
.steps li::before {
  content: counter(list-item);
  position: absolute;
  inset-inline-start: 0;
  display: grid;
  place-items: center;
  width: 1.9rem;
  height: 1.9rem;
  border-radius: 50%;
  background: var(--tape);
  color: var(--tape-ink);
  font-weight: 700;
}
.steps p { color: var(--muted-foreground) }
