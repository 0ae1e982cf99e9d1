# Reviews

## 2027-01-09, at 4f798e8, after "Ink my reaches"

One small bug, in the layout. None was found in the rules, inking, hints or saving.

### What was tried

All of it was on the built page in Chromium, with a mouse, keys and emulated touch. No real phone or
screen reader was used.

- 2,635 random moves on 13 puzzles, in two tabs, against a model written for this review. They had
  133 inkings and 27 solves, with hints, Undo, Redo, Start over and reloads. After each move, both
  tabs had the model's outlines, marks and family tree.
- Double clicks on a hint's link, where "Ink my reaches" takes its place, and on a Redo that solves.
  I in a dialog, and with Caps Lock. Eleven reaches that all meet in puzzle 24.
- A frozen tab, Back from another page, storage that's full, blocked or cut short, and a killed
  browser.
- 18 odd addresses, such as the year 0 and the largest seed. 150 large families, of which the slowest
  took 0.2 seconds to open, and each had a first hint at once.
- 220 window sizes, with touch and without, under four kinds of message. The page's name never took
  three lines.

### Bugs

1. **In a window that's both narrow and low, the message and the buttons are out of sight.**
   - Input: open `?puzzle=24` with touch at 533×320 or 480×320, a small phone on its side. Drag from
     (2, 5) to (3, 6), which is refused.
   - Right: the whole refusal and the five buttons show with the board. README.md says "The board,
     the message and the buttons are in sight together", and "A phone on its side has the board on
     the left".
   - Seen: the board is in the middle, 175 pixels wide. The bottom of the screen cuts through the
     refusal's letters, and the buttons are wholly below it, at 350 to 388. Scrolling reaches them.
   - Puzzles 2 and 23 do the same. With touch, something was cut off at every size tried that was
     under 540 wide and up to 480 high. At 412×390, half of a split screen, no button shows. At
     320×480 they lose only 4 pixels.

### For the owner to decide

Each was seen, and could be what you want. README.md gives the first six as decisions.

- **Start over can lose a board for good.** Press it, go to the next puzzle and come back, and Undo
  has nothing to give. It doesn't ask first, and it's between Redo and Pencil.
- **A failed save is easy to forget.** With storage full, draw a doll and dismiss the notice. Later
  moves in that puzzle bring no new one, and a reload loses them all without asking.
- **A killed browser loses its last moves.** A doll drawn 3 seconds before was gone, and one drawn
  11 seconds before was kept.
- **Inking a half-grown reach can shut out a finished one.** In puzzle 1, pencil Olga to (3, 2) and
  Vera to (3, 2), and press I. Both marks are true, and Vera's is her whole outline. Olga is inked
  too small, and the message names Vera's reach as the one at fault.
- **A phone can't undo the move that solves,** since only Ctrl+Z does. The marks stay hidden, and
  Start over followed by Undo gives the solved board again.
- **A ninth unfinished family hides the oldest,** and Puzzles doesn't say that there are more.
- A save that's been cut short opens as a blank board, with no message.
- With a Russian keyboard layout, the I key doesn't ink, though Ctrl+Z undoes.
- At 390×740, a doll who joins the tree's top row bounces over Start over for about a tenth of a
  second, and a tap then is lost. Draw Nina in puzzle 2 to see it.

## 2027-01-09, at af73619, a second look at the same code

Two bugs, both in how the board takes clicks and touches. None was found in the rules, the puzzles,
the hints or the family tree. The layout bug above is still there, since no code has changed.

### What was tried

This looked where the review above didn't. All of it was on the released page in Chromium, with a
mouse, keys and emulated touch. No real phone or screen reader was used.

- 324 puzzles, read from the page: the shelf's 24, the next 120 days and 180 new families. A search
  written for this review found just one answer to each, and no two were alike.
- Each of those was played to its end by hints, half of them after drawing some of the answer at
  random. For all 2,081 hints, the rings were enough for a separate player who only rules outlines
  out. The slowest took 0.05 seconds.
- 288 random boards, most of them wrong, at each of two sizes. The tree always had the right
  children and empty places, and no doll or name ran into another.
- Double clicks in Puzzles and on a solved board's buttons. Pinching, a long press, three fingers, a
  tap that slips, and turning the phone between two corners.
- The keyboard's focus, a held Enter, Ctrl+Z, P and H in a dialog, Back with a dialog open, and the
  text that a screen reader is given.
- Dark mode, forced colors, larger default fonts, and whether a message or the opening moves the
  board. The opening's order and notes, with the sound off, and after leaving in the middle.
- Puzzles with 1,500 saves, on a processor slowed six times. It opened in 0.6 seconds.

### Bugs

1. **Double-clicking a puzzle in Puzzles can rub out one of its saved dolls.**
   - Input: at 1280×800, open `?puzzle=2` and draw Olga from (4, 1) to (4, 3). Go to puzzle 3, open
     Puzzles, and double-click the little doll on the tile "2. Side by side", at pixel (464, 240).
   - Right: puzzle 2 opens with Olga drawn. The tile says "1 of 3 dolls drawn", and README.md says
     that's "always the count of the board that you get by choosing it", and that opening a puzzle
     isn't a change.
   - Seen: it opens blank, with no word of why, and is saved that way. The second click counts as a
     tap on the board, where Olga's face now is. Undo brings her back, but only until a reload or
     another puzzle. The player never saw her there, so on a fuller board it's easy to miss.
   - It happened with 80, 150 and 300 milliseconds between the clicks. Puzzle 5 loses Olga at pixel
     (328, 326). With touch at 390×740, a double tap at (296, 377) loses Zoya in puzzle 4.
   - Where no drawn face is underneath, the second click picks a corner. After a double click on the
     middle of puzzle 2's tile, one tap on Vera's face drew her out to (5, 1). "Today's family" and
     the tiles in Unfinished pick a corner too. With the pencil on, double-clicking the open
     puzzle's tile left a depth mark.

2. **A phone that's zoomed in on the board can get stuck there.**
   - Input: open `?puzzle=24` with touch at 390×740. Spread two fingers on the message under the
     board, to zoom about 2.5 times. Flick down from the message, so that the board slides into view
     and fills the screen. Then pinch to zoom out, or swipe to get back to the buttons.
   - Right: some gesture zooms out or moves the page, since the page allowed the zoom. Its cells are
     27 pixels wide here, so a player has reason to try it.
   - Seen: the pinch does nothing. A swipe doesn't move the page, but draws, and in two of three
     tries it drew a doll. The message, Undo and Puzzles are all out of reach. A reload comes back
     just as zoomed, and still on the board. Opening the address afresh resets the zoom.

### For the owner to decide

Each was seen, and could be what you want.

- **A screen reader isn't told which clues a hint rings.** In puzzle 3, the hint says "Start from
  her count and the ringed clue". That cell is read as "Row 2, column 6: Olga's face, 1. Inside 0
  dolls.", with nothing about a ring.
- **A tap that slips over a grid line is a drag.** In puzzle 24 at 390×740, draw Vera to (2, 12).
  Tap the right edge of her face, and slip 3 pixels. She's redrawn two cells large, not rubbed out.
- **"Your last puzzle" is the last one opened, not the last one played.** Open 5, open 9 in another
  tab and close it, and draw a doll in 5. The page reopens at 9.
- A larger default font breaks the layout's promises. At 20 pixels, the page's name takes three
  lines at 320×568 and 667×375. At 24, a hint in puzzle 2 has the buttons 33 pixels past the bottom
  of a 1366×650 window.
- After pressing "Draw it for me" from the keyboard, the arrows do nothing until you've tabbed back
  to the board, which takes three presses.
- A hint that's showing moves on to the next doll when another tab draws this one, without being
  asked for again.
