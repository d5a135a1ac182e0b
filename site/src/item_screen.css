.title { font: 700 1.5rem var(--font-heading) }
li { flex-wrap: wrap; gap: 0.5rem 1rem }
.result { display: grid; flex: none; min-width: 9rem; max-width: 17rem; justify-items: start; gap: 0.3rem; overflow-wrap: anywhere }
.about { flex: 1 1 14rem }
.holds { background: var(--tape); color: var(--tape-ink) }
.out .figure { color: var(--muted-foreground); font-weight: 400; text-decoration: line-through }

@media (width > 36rem) {
  .result { --entered-as: block; --comma: none }
}
@media (max-width: 36rem) {
  .enter { width: 100% }
  .result { display: flex; flex-basis: 100%; flex-wrap: wrap; max-width: 100%; align-items: center; justify-content: space-between }
  .result > :global(.figures) { flex: none; max-width: 100% }
}
