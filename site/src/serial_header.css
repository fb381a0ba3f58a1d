.masthead { align-items: end; overflow-wrap: anywhere }
h1 { font-size: clamp(1.8rem, 5vw, 2.5rem); line-height: 1.1 }
hgroup p { max-width: 44rem; font: italic 1.05rem/1.45 var(--font-heading) }
.purse { display: grid; color: var(--muted-foreground); font-size: 0.87rem; text-align: end }
.purse strong { color: var(--primary-text); font: 600 2rem/1.1 var(--font-heading) }

.sections {
  display: flex;
  gap: 0 1.5rem;
  overflow-x: auto;
  border-bottom: 1px solid var(--border);
}
.sections a {
  padding: 0.55rem 0;
  border-bottom: 2px solid transparent;
  color: var(--muted-foreground);
  font-weight: 500;
  text-decoration: none;
  white-space: nowrap;
}
.sections a:hover { color: var(--foreground) }
.sections a[aria-current] { border-color: var(--primary-text); color: var(--primary-text) }

.deadline { display: flex; margin-bottom: 1.5rem; gap: 0.5rem; align-items: center; max-width: none; color: var(--primary-text) }

@media (max-width: 40rem) {
  .sections { gap: 0 1rem; font-size: 0.9rem }
  .purse { display: block }
  .purse strong { font-size: 1.4rem }
}
