.offer { display: flex; gap: 0.5rem; align-items: center }
.cleared, .holding { display: block; padding: 0.15rem 0.7rem }
.holding { color: var(--primary-text) }
