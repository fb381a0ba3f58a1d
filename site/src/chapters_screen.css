.chapters { display: grid; max-width: 46rem; overflow-wrap: anywhere }

/* The chapters hang from a line, with a dot for each. */
.chapter {
  position: relative;
  display: grid;
  gap: 0.75rem;
  margin-inline-start: 0.4rem;
  padding: 0 0 2.25rem;
  padding-inline-start: 1.5rem;
  border-inline-start: 1px solid var(--border);
}
.chapter::before {
  position: absolute;
  inset-block-start: 0.55rem;
  inset-inline-start: calc(-0.35rem - 0.5px);
  width: 0.7rem;
  height: 0.7rem;
  border-radius: 50%;
  background: var(--primary-text);
  content: "";
}
.chapter > *, .revelation > *, .clearings > * { margin: 0 }
h2 { font-size: 1.4rem }
.recap { font: 1.1rem/1.5 var(--font-heading); white-space: pre-line }
.revelation { display: grid; gap: 0.2rem }
h3 { color: var(--primary-text); font-size: 1.3rem }
.clearings, .clearings ul { display: grid; gap: 0.5rem }
.clearings ul { padding: 0; list-style: none }
.clearings h3 { font-size: 1.1rem }
.winners { display: flex; flex-wrap: wrap; gap: 0.1rem 0.9rem }
