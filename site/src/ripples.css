h3 { font-size: 1.1rem }
.ripples { display: grid; gap: 0.45rem; margin: 0; padding: 0 }
.ripples li { display: flex; gap: 0.6rem; align-items: center }
.shift { display: grid; flex: none; justify-items: end; margin-inline-start: auto }
