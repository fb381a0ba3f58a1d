form { max-width: none; margin-top: 0 }
.verdicts {
  display: grid;
  grid-template-columns: repeat(auto-fill, minmax(min(100%, 15rem), 1fr));
  gap: 1rem;
  align-items: end;
  overflow-wrap: anywhere;
}
select { width: 100%; min-width: 0 }
