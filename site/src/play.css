.page { max-width: 1240px; margin: 0 auto; padding: 0 clamp(10px, 3vw, 28px) 16px }
main { display: grid; gap: 20px clamp(20px, 4vw, 48px); outline: none }
section { display: grid; grid-template-rows: 44px auto auto 1fr; min-width: 0 }
h2 { align-self: center; margin: 0; font: 700 1.3rem var(--font-heading); text-align: center }
.family h2 { color: var(--faint); font-weight: 400; font-style: italic }

/* Side by side, the board is as large as the window's height allows. */
@media (min-width: 760px) {
  main { grid-template-columns: minmax(0, max(380px, 100dvh - 240px)) minmax(280px, 1fr) }
  .family { grid-template-rows: 44px 1fr }
  .portrait { contain: size }
}

.heading { display: grid; grid-template-columns: auto 1fr auto; align-items: center }
