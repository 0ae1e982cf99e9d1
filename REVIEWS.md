# Reviews

## 2027-01-09, at 4f798e8, after "Ink my reaches"

One small bug, in the layout. None was found in the rules, inking, hints or saving.

### What was tried

All of it was on the built page in Chromium, with a mouse, keys and emulated touch. No real phone or
screen reader was used.

- 2,635 random moves on 13 puzzles, in two tabs, against a model written for this review. They had
  133 inkings and 27 solves, with hints, Undo, Redo, Start over and reloads. After each move, both
  tabs had the model's outlines, marks and family tree.
- Double clicks on a hint's link, where "Ink my reaches" takes its place, and on a Redo that solves.
  I in a dialog, and with Caps Lock. Eleven reaches that all meet in puzzle 24.
- A frozen tab, Back from another page, storage that's full, blocked or cut short, and a killed
  browser.
- 18 odd addresses, such as the year 0 and the largest seed. 150 large families, of which the slowest
  took 0.2 seconds to open, and each had a first hint at once.
- 220 window sizes, with touch and without, under four kinds of message. The page's name never took
  three lines.

### Bugs

1. **In a window that's both narrow and low, the message and the buttons are out of sight.**
   - Input: open `?puzzle=24` with touch at 533×320 or 480×320, a small phone on its side. Drag from
     (2, 5) to (3, 6), which is refused.
   - Right: the whole refusal and the five buttons show with the board. README.md says "The board,
     the message and the buttons are in sight together", and "A phone on its side has the board on
     the left".
   - Seen: the board is in the middle, 175 pixels wide. The bottom of the screen cuts through the
     refusal's letters, and the buttons are wholly below it, at 350 to 388. Scrolling reaches them.
   - Puzzles 2 and 23 do the same. With touch, something was cut off at every size tried that was
     under 540 wide and up to 480 high. At 412×390, half of a split screen, no button shows. At
     320×480 they lose only 4 pixels.

### For the owner to decide

Each was seen, and could be what you want. README.md gives the first six as decisions.

- **Start over can lose a board for good.** Press it, go to the next puzzle and come back, and Undo
  has nothing to give. It doesn't ask first, and it's between Redo and Pencil.
- **A failed save is easy to forget.** With storage full, draw a doll and dismiss the notice. Later
  moves in that puzzle bring no new one, and a reload loses them all without asking.
- **A killed browser loses its last moves.** A doll drawn 3 seconds before was gone, and one drawn
  11 seconds before was kept.
- **Inking a half-grown reach can shut out a finished one.** In puzzle 1, pencil Olga to (3, 2) and
  Vera to (3, 2), and press I. Both marks are true, and Vera's is her whole outline. Olga is inked
  too small, and the message names Vera's reach as the one at fault.
- **A phone can't undo the move that solves,** since only Ctrl+Z does. The marks stay hidden, and
  Start over followed by Undo gives the solved board again.
- **A ninth unfinished family hides the oldest,** and Puzzles doesn't say that there are more.
- A save that's been cut short opens as a blank board, with no message.
- With a Russian keyboard layout, the I key doesn't ink, though Ctrl+Z undoes.
- At 390×740, a doll who joins the tree's top row bounces over Start over for about a tenth of a
  second, and a tap then is lost. Draw Nina in puzzle 2 to see it.
