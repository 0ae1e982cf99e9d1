/* site/layout.css places and sizes the page's parts. */
main { outline: none }
.heading { display: grid; grid-template-columns: auto 1fr auto; align-items: center }
h2 { align-self: center; margin: 0; font-family: var(--font-heading); font-weight: 700; text-align: center }
.family h2 { color: var(--faint); font-weight: 400; font-style: italic }
