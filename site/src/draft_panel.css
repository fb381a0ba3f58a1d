section { margin-top: 2rem; padding: 0; border: 0 }
section > h3 { margin-top: 0.75rem; font-size: 1.2rem }
.links, .shifts { max-width: 48rem }
.shifts .number { flex: none; margin-inline-start: auto }
