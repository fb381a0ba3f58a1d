.chance-bar {
  position: relative;
  isolation: isolate;
  display: flex;
  flex: 1;
  gap: 0.6rem;
  align-items: center;
  min-width: 0;
  min-height: 2.4rem;
  padding: 0.3rem 0.7rem;
  overflow: hidden;
  border-radius: var(--radius);
  background: color-mix(in srgb, var(--foreground) 4%, transparent);
}
.fill {
  position: absolute;
  inset: 0 auto 0 0;
  z-index: -1;
  background: color-mix(in srgb, var(--primary-text) 20%, transparent);
  transition: width 0.6s ease;
}
.answer-text { flex: 1; text-align: start }
.chance { min-width: 2.6rem; font-weight: 650; text-align: end }
.out { color: var(--muted-foreground) }
.out .answer-text { text-decoration: line-through }

@media (prefers-reduced-motion) {
  .fill { transition: none }
}
