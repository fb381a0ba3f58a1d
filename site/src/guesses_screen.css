.guess { display: grid; line-height: 1.3; overflow-wrap: anywhere }
.guess small { color: var(--muted-foreground); font-weight: 400 }
.stats { margin-block: 1.5rem }
