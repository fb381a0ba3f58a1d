fieldset { --gap: 0.5rem }
fieldset > button { align-self: start; justify-self: start }
.answer-field { display: grid; grid-template-columns: 1fr auto; gap: 0.25rem; align-items: start }
.answer-field input { width: 100% }
