.trends { grid-template-columns: repeat(auto-fill, minmax(min(100%, 26rem), 1fr)) }

svg { width: 100%; height: auto }
text { fill: var(--muted-foreground); font-size: 8px; text-anchor: end }
.level { stroke: var(--border); stroke-width: 0.6 }
.chapter { stroke: var(--muted-foreground); stroke-width: 0.7; stroke-dasharray: 1 2 }
polyline { fill: none; stroke: var(--line); stroke-width: 1.6; stroke-linejoin: round }
circle { fill: var(--line) }

.legend { display: grid; gap: 0.2rem; margin: 0.6rem 0 0; padding: 0 }
.legend li { display: flex; gap: 0.5rem; align-items: center }
.legend li::before { flex: none; width: 1rem; border-top: 3px solid var(--line); content: "" }
.legend .number { margin-inline-start: auto; white-space: nowrap }

/* Lines often start together, so every other one is dashed to let the one below show through. */
polyline:nth-of-type(even) { stroke-dasharray: 4 3 }
.legend li:nth-child(even)::before { border-top-style: dashed }

.line-0 { --line: light-dark(#a82a3c, #f2808f) }
.line-1 { --line: light-dark(#1f6a9e, #6db6ea) }
.line-2 { --line: light-dark(#b57a0b, #e9b84f) }
.line-3 { --line: light-dark(#2c7d57, #66cc9a) }
.line-4 { --line: light-dark(#7a4fb0, #bb97ec) }
.line-5 { --line: light-dark(#5c5651, #bdb5ae) }
