@import "stet/look";

/* Oxblood on warm paper, like a cloth-bound weekly. */
@palette { color: #8c2332; gray: warm }

:root {
  --font-heading: "Iowan Old Style", "Palatino Linotype", Palatino, Charter, Georgia, serif;
  --font-size: 15px;
  --radius: 0.4rem;
  --background: light-dark(#faf6ee, #171312);
}

h2, h3 { font-family: var(--font-heading); letter-spacing: 0 }
h2 { font-size: 1.35rem }
dialog { overflow-wrap: anywhere }
dialog p { white-space: pre-line }  /* A question's detail may have a list in it. */
.alert { max-width: none }
.empty { max-width: none; border: 1px dashed var(--border); border-radius: var(--radius) }

.brand { font-family: var(--font-heading); font-size: 1.1rem }
.account-link { display: flex; gap: 0.5rem; align-items: center; color: inherit; text-decoration: none }
.short-form { max-width: 28rem }

.questions {
  display: grid;
  grid-template-columns: repeat(auto-fill, minmax(min(100%, 21rem), 1fr));
  gap: 1rem;
}
.question { overflow-wrap: anywhere }
.question > header { display: flex; gap: 0.25rem; align-items: center; margin-bottom: 0.6rem }
.question h3 { flex: 1; font-size: 1.3rem; text-wrap: wrap }
.answers { display: grid; gap: 0.35rem; margin: 0; padding: 0; list-style: none }

.sign-in { width: 100%; max-width: 24rem; margin-inline: auto }
.signed-out { visibility: hidden }
.sign-in-again { width: 26rem; border: 0; background: none; box-shadow: none }
.sign-in-again[open] { display: grid; gap: 1rem }
.sign-in-again > .row { order: -1 }
.sign-in-again::backdrop { background: var(--background) }
fieldset[name=code] { display: contents }
