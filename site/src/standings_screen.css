.standings { max-width: 48rem }
.reader { display: flex; gap: 0.6rem; align-items: center }
.name { white-space: normal; overflow-wrap: anywhere }
.standings :global(:is(th, td):first-child) { width: 4.5rem }

.place {
  display: inline-grid;
  place-items: center;
  min-width: 1.9rem;
  height: 1.9rem;
  border-radius: 1rem;
  font: 600 1.1rem var(--font-heading);
}
.first { background: var(--primary); color: var(--primary-foreground) }

/* A phone has room for the place, the name and the winnings. */
@media (max-width: 40rem) {
  .standings :global(:is(th, td):nth-child(3)) { display: none }
}
