.help {
  display: grid;
  grid-template-columns: repeat(auto-fill, minmax(min(100%, 20rem), 1fr));
  gap: 2rem 3rem;
  margin-top: 2rem;
}
h2 { margin-bottom: 0.4rem; color: var(--primary-text) }
p { line-height: 1.6 }
