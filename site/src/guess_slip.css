.slip { width: 30rem; overflow-wrap: anywhere }
.stakes { --gap: 0.4rem }

.terms { display: grid; grid-template-columns: auto auto; gap: 1rem; margin: 0 }
dt { color: var(--muted-foreground); font-size: 0.87rem }
dd { margin: 0; font: 600 1.8rem/1.2 var(--font-heading) }
.gain { color: var(--primary-text) }

h3 { font-size: 1rem }
.ripples { display: grid; gap: 0.45rem; max-height: 30dvh; margin: 0; padding: 0; overflow-y: auto }
.ripples li { display: flex; gap: 0.6rem; align-items: center }
.move { margin-inline-start: auto; white-space: nowrap }
