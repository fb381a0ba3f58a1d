@import "stet/look";

/* Oxblood on warm paper, like a cloth-bound weekly. */
@palette { color: #8c2332; gray: warm }

:root {
  --font-heading: "Iowan Old Style", "Palatino Linotype", Palatino, Charter, Georgia, serif;
  --font-size: 15px;
  --radius: 0.4rem;
  --background: light-dark(#faf6ee, #171312);
}

.brand { font-family: var(--font-heading); font-size: 1.1rem }
.account-link { display: flex; gap: 0.5rem; align-items: center; color: inherit; text-decoration: none }
.short-form { max-width: 28rem }

.sign-in { width: 100%; max-width: 24rem; margin-inline: auto }
.signed-out { visibility: hidden }
.sign-in-again { width: 26rem; border: 0; background: none; box-shadow: none }
.sign-in-again[open] { display: grid; gap: 1rem }
.sign-in-again > .row { order: -1 }
.sign-in-again::backdrop { background: var(--background) }
fieldset[name=code] { display: contents }
