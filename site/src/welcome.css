.welcome {
  display: grid;
  grid-template-columns: repeat(auto-fit, minmax(min(100%, 20rem), 1fr));
  gap: 2rem 4rem;
  align-content: center;
  align-items: center;
  max-width: 60rem;
  min-height: 100dvh;
  margin-inline: auto;
  padding: 2rem 1.25rem;
}
.emblem { width: 3rem; height: 3rem; color: var(--primary-text) }
h1 { font-size: clamp(2.2rem, 6vw, 3.4rem); line-height: 1.05 }
.lede { font: italic 1.3rem/1.4 var(--font-heading); color: var(--muted-foreground) }
ol { display: grid; gap: 0.6rem; padding-inline-start: 1.25rem }
li::marker { color: var(--primary-text); font-family: var(--font-heading) }
