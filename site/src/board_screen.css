.board { display: grid; grid-template-columns: minmax(0, 1fr) 19rem; gap: 2rem; align-items: start }
.latest { overflow-wrap: anywhere }
aside { display: grid; gap: 1.75rem }
aside section { display: grid; gap: 0.4rem; margin: 0; padding: 0; border: 0 }
aside section > * { margin: 0 }
aside h2 { font-size: 1.25rem }
.endings ul {
  display: grid;
  gap: 0.4rem;
  padding-inline-start: 0.8rem;
  border-inline-start: 2px solid var(--primary-text);
  list-style: none;
}

@media (max-width: 52rem) {
  .board { grid-template-columns: minmax(0, 1fr) }
}
