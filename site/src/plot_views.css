.pick { display: inline-grid; line-height: 1.3; overflow-wrap: anywhere }
.pick small { color: var(--muted-foreground) }
.pick strong { font-weight: 600 }

.link-text { flex: 1; min-width: 0; overflow-wrap: anywhere }
.picks { display: flex; flex-wrap: wrap; gap: 0.3rem 1rem }
.picks > span { display: flex; align-items: last baseline }
em { flex: none; width: 2.3rem; color: var(--primary-text); font-family: var(--font-heading) }
p { margin-top: 0.3rem; color: var(--muted-foreground); font-family: var(--font-heading); font-style: italic }
