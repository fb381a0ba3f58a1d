/* It hangs from the top, so the stake stays put as the list below it grows and shrinks. */
.slip { --gap: 0.75rem; width: 31rem; margin-top: 4dvh }

/* A refusal goes on the label's line. If it took up room, the buttons would move from under a click. */
.stake-field { position: relative }
.stake-field > :global(:not(label)) { position: absolute; inset-block-start: 0; inset-inline-end: 0; margin: 0 }
.stakes { --gap: 0.4rem }

.terms { display: grid; grid-template-columns: auto auto; gap: 1rem; margin: 0 }
dt { color: var(--muted-foreground); font-size: 0.87rem }
dd { margin: 0; font: 600 1.8rem/1.2 var(--font-heading) }

form { gap: 0.75rem }
