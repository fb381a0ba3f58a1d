.link-dialog { width: 36rem }
fieldset { display: flex; flex-flow: row wrap; gap: 0.4rem }
fieldset button { max-width: 100%; height: auto; white-space: normal }
button[aria-pressed=true] { background: var(--primary); color: var(--primary-foreground) }
