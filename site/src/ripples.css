h3 { font-size: 1.1rem }
.ripples { display: grid; gap: 0.45rem; margin: 0; padding: 0 }
.ripples li { display: flex; gap: 0.6rem; align-items: center }
.move { margin-inline-start: auto; white-space: nowrap }
