form { max-width: none; margin-top: 0 }
.verdicts {
  display: grid;
  grid-template-columns: repeat(auto-fill, minmax(min(100%, 15rem), 1fr));
  gap: 1.5rem 1rem;
  align-items: start;
  overflow-wrap: anywhere;
}
.verdict { display: grid; gap: 0.4rem }
select { width: 100%; min-width: 0 }
