.shelf {
  display: grid;
  grid-template-columns: repeat(auto-fill, minmax(min(100%, 21rem), 1fr));
  gap: 1.25rem;
  padding: 0;
  list-style: none;
}

/* The thick edge is the book's spine. */
.serial-card {
  position: relative;
  display: flex;
  flex-direction: column;
  gap: 0.6rem;
  margin: 0;
  border-inline-start: 0.6rem solid var(--primary);
  overflow-wrap: anywhere;
}
h2 { font-size: 1.5rem }
.blurb { flex: 1; font-family: var(--font-heading); font-size: 1.05rem }

/* The title's link covers the whole card. */
h2 a { color: inherit; text-decoration: none }
h2 a::after { position: absolute; inset: 0; content: "" }
.serial-card:hover h2 { color: var(--primary-text) }
