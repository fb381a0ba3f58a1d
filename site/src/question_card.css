.offer { display: flex; gap: 0.5rem; align-items: center }
.holding { display: block; padding: 0.15rem 0.7rem; color: var(--primary-text) }
