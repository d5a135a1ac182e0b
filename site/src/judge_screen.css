.search { width: 14rem }
@media (max-width: 36rem) {
  .search { width: 100% }
}

.queue > li { display: flex; flex-direction: column; gap: 0.75rem; overflow-wrap: anywhere }
.queue h3 { margin: 0 }

/* A judge has a tape measure in the other hand. */
.queue :global(.find-buttons > button) { flex: 1; min-height: 2.75rem }

/* On a phone, a ruling's buttons go under it. */
.ruled > li { flex-wrap: wrap }
.ruled .grow { flex-basis: 14rem }
