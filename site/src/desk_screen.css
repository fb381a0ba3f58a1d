.desk { display: grid; grid-template-columns: minmax(0, 1fr) 21rem; gap: 2rem; align-items: start }
.desk > :global(section) { margin: 0; padding: 0; border: 0 }
.deleting { margin-top: 3rem }

@media (max-width: 52rem) {
  .desk { grid-template-columns: minmax(0, 1fr) }
}
