/* The page has three layouts, and only this sheet says which window gets which.

   Layout    Window, in pixels                     Board             Family tree
   Wide      760 or more across, 500 or more high  Over the message  Beside the board
   Sideways  Under 500 high, and 540 or more       Left of all the   Under the buttons
             across, or 480 if its shape is 6 / 5  rest
   Upright   Any other                             Over the message  Under the buttons

   Upright comes first, and each of the other two says how it differs from that.

   One finger on the board can't scroll the page, so the message and the buttons have to stay in
   sight with it. Each layout sets --board-size by the room that they usually take, and the board
   shrinks further for a long message. The family tree can run on below the window. */

/* ---- Upright ---- */

.page {
  /* With touch, the masthead takes 52, the heading 44, the message 62 and the buttons 38, and 4 are
     left under them. In a low window the board asks for more, and gets whatever they can spare. */
  --height-of-the-rest: 200px;
  --board-size: min(100%, max(100svh - var(--height-of-the-rest), 60svh));
  display: grid;
  grid-template: auto minmax(0, 1fr) / minmax(0, 1fr);
  max-width: 1240px;
  height: 100svh;
  margin: 0 auto;
  padding-inline: clamp(10px, 3vw, 28px);
}

.masthead { padding: 6px 0 2px }
.masthead h1 { font-size: clamp(1rem, 4.3vw, 1.7rem) }
.play { display: grid; grid-template-rows: 44px minmax(0, auto) auto 1fr; min-width: 0; max-height: 100% }
.heading h2 { font-size: 1.1rem; line-height: 1.15 }
.board-room { justify-self: center; width: var(--board-size); aspect-ratio: 1; min-height: 0; max-height: 100% }
#status { align-content: center; min-height: 54px; margin: 4px 0; font-size: .9rem; line-height: 18px }
#status.solved { font-size: 1rem }
.family { padding: 4px 0 16px }
.family h2 { display: none }

/* On the narrowest phones, smaller letters keep the page's name to two lines. */
@media (width < 340px) {
  .masthead h1 { font-size: .875rem }
}

/* In a low window the buttons reach the bottom, so 4 pixels move from over the masthead to under
   them. In the lowest, too little would be left of the board, so it keeps its size and the page
   scrolls. */
@media (height < 500px) {
  .masthead { padding-top: 2px }
  .page { padding-bottom: 4px }

  @media (height < 390px) {
    .page { height: auto }
  }
}

/* ---- Sideways ---- */

/* At 480×400, which is 6 / 5, the board has 200 pixels either beside the rest or over it. Up to 540
   across, that's about the shape at which it gets larger by moving to the side. */
@media (height < 500px) and ((width >= 540px) or ((width >= 480px) and (aspect-ratio >= 6 / 5))) {
  .page {
    /* A column of 250 holds the five buttons in a row, and there are 30 of margins. */
    --width-of-the-rest: 280px;
    --board-size: min(100svh - 16px, 100vw - var(--width-of-the-rest));
    max-width: none;
    padding: 0 10px 0 calc(var(--board-size) + 20px);
  }

  /* The board stays where it is, and the column scrolls. */
  .board-room { position: fixed; top: calc(50svh - var(--board-size) / 2); left: 8px }
  .play { grid-template-rows: 44px auto auto }
  .portrait { width: min(100%, 360px); margin: 0 auto }

  /* The column only has room for the page's name in small letters, and the buttons' icons. */
  .masthead { container-type: inline-size }
  .masthead :is(.emblem, .wide-only) { display: none }
  .masthead h1 { font-size: 1rem }
  @container (width < 270px) { .masthead h1 { font-size: .875rem } }
}

/* ---- Wide ---- */

/* page_layout.stet reads this condition, since the family tree has a taller shape here. */
@media (width >= 760px) and (height >= 500px) {
  .page {
    /* The masthead takes up to 64, the heading 44, the message 68 and the buttons 38. The 26 that
       are left under them are enough for a third line of the message. */
    --height-of-the-rest: 240px;
    --board-size: min(100%, 100dvh - var(--height-of-the-rest));
  }

  /* The board's column stays wide enough for the message, and leaves the tree a narrow one. */
  main {
    display: grid;
    grid-template: minmax(0, auto) / minmax(0, max(380px, 100dvh - var(--height-of-the-rest))) minmax(280px, 1fr);
    column-gap: clamp(20px, 4vw, 48px);
    align-content: start;
  }

  .masthead { padding: 12px 0 8px }
  main :is(.heading, .family) h2 { display: block; font-size: 1.3rem; line-height: normal }
  #status { align-content: normal; min-height: 3rem; margin: 12px 0 8px; font-size: 1rem; line-height: inherit }
  #status.solved { font-size: 1.2rem; line-height: 1.25 }
  .family { display: grid; grid-template-rows: 44px 1fr; min-width: 0; padding: 0 }
  .portrait { contain: size }
}
