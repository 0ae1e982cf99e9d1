.page { max-width: 1240px; margin: 0 auto; padding: 0 clamp(10px, 3vw, 28px) 16px }
main { display: grid; gap: 20px clamp(20px, 4vw, 48px); outline: none }
section { display: grid; grid-template-rows: 44px minmax(0, auto) auto 1fr; min-width: 0 }
h2 { align-self: center; margin: 0; font: 700 1.3rem var(--font-heading); text-align: center }
.family h2 { color: var(--faint); font-weight: 400; font-style: italic }
.board-room { justify-self: center; width: var(--board-size); aspect-ratio: 1; min-height: 0; max-height: 100% }

/* One finger on the board can't scroll the page, so the board gives up any height that the message
   and the buttons need to stay in sight. The family tree can run on below the window. */
@media (height >= 390px) {
  .page { display: grid; grid-template: auto minmax(0, 1fr) / minmax(0, 1fr); height: 100svh; padding-bottom: 0 }
  .play { max-height: 100% }
}

/* Each layout below gives the board its full size. On a phone, the rest is drawn tighter. */
@media (width < 760px), (height < 500px) {
  .page { --board-size: min(100%, max(100svh - 200px, 60svh)) }
  main { display: block }
  .heading h2 { font-size: 1.1rem; line-height: 1.15 }
  .family { display: block; padding: 4px 0 16px }
  .family h2 { display: none }
}

@media (height < 500px) {
  .page { padding-bottom: 4px }
}

/* A low window has the board down its left side, and the rest in a column that scrolls. */
@media (width >= 540px) and (height < 500px), (480px <= width < 540px) and (aspect-ratio >= 6 / 5) {
  .page { --board-size: min(100svh - 16px, 100vw - 280px); max-width: none; padding: 0 10px 0 calc(var(--board-size) + 20px) }
  .board-room { position: fixed; top: calc(50svh - var(--board-size) / 2); left: 8px }
  .play { grid-template-rows: 44px auto auto }
  .portrait { width: min(100%, 360px); margin: 0 auto }
}

/* Side by side, the board is as large as the window's height allows. */
@media (width >= 760px) and (height >= 500px) {
  .page { --board-size: min(100%, 100dvh - 240px) }
  main { grid-template-columns: minmax(0, max(380px, 100dvh - 240px)) minmax(280px, 1fr); grid-template-rows: minmax(0, auto); align-content: start }
  .family { grid-template-rows: 44px 1fr }
  .portrait { contain: size }
}

.heading { display: grid; grid-template-columns: auto 1fr auto; align-items: center }
