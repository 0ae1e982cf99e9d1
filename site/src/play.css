.page { max-width: 1240px; margin: 0 auto; padding: 0 clamp(10px, 3vw, 28px) 16px }
main { display: grid; gap: 20px clamp(20px, 4vw, 48px); outline: none }
section { display: grid; grid-template-rows: 44px auto auto 1fr; min-width: 0 }
h2 { align-self: center; margin: 0; font: 700 1.3rem var(--font-heading); text-align: center }
.family h2 { color: var(--faint); font-weight: 400; font-style: italic }

/* A finger on the board can't scroll the page, so each layout below gives the board a size that
   leaves the message and the buttons in sight. On a phone, the rest is drawn tighter. */
@media (width < 760px), (height < 500px) {
  .page { --board-size: min(100%, max(100svh - 200px, 60svh)) }
  main { gap: 4px }
  .heading h2 { font-size: 1.1rem; line-height: 1.15 }
  .family { display: block }
  .family h2 { display: none }
}

/* A low window has the board down its left side, and the rest in a column that scrolls. */
@media (width >= 540px) and (height < 500px) {
  .page { --board-size: min(100svh - 16px, 100vw - 280px); max-width: none; padding: 0 10px 16px calc(var(--board-size) + 20px) }
  .play > :global(.tray) { position: fixed; top: calc(50svh - var(--board-size) / 2); left: 8px }
  .play { grid-template-rows: 44px auto auto }
  .portrait { width: min(100%, 360px); margin: 0 auto }
}

/* Side by side, the board is as large as the window's height allows. */
@media (width >= 760px) and (height >= 500px) {
  .page { --board-size: min(100%, 100dvh - 240px) }
  main { grid-template-columns: minmax(0, max(380px, 100dvh - 240px)) minmax(280px, 1fr) }
  .family { grid-template-rows: 44px 1fr }
  .portrait { contain: size }
}

.heading { display: grid; grid-template-columns: auto 1fr auto; align-items: center }
