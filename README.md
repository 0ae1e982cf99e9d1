# Dolls Inside Dolls

This is a logic puzzle in a web page. Seen from above, a family of nesting dolls is rectangles inside
rectangles. You draw their outlines from two kinds of clue, faces and plain numbers. A family tree
grows as you draw, and when you've solved the puzzle, the dolls open one after another.

1. A doll is a rectangle with exactly one face in its corners, and that can be any of the four.
2. Outlines never cross or share an edge. They may meet at the tip of a corner, and may run along
   the board's rim.
3. A plain number equals the number of outlines around its cell.
4. A doll's parent is the smallest outline that contains her, and a face counts her children.

There are 24 puzzles on the *shelf*, of which the first four are lessons. There's also a family for
each day, and new ones in three sizes. If you're stuck, ask for a hint, or pencil in what you've half
worked out. A penciled *reach* says that a doll covers at least a rectangle, and a *depth* says how
many dolls will surround a cell. *Inking* turns your reaches into outlines.

## Solve the first lesson

The page is written in Stet, and needs that and Node 22.15 or later. Run this in the project's
folder, and open <http://127.0.0.1:8080/?puzzle=1>.

    stet run --watch

The board has these clues, where the faces are in brackets. Olga's is at the top left, and the other
is Vera's. The answer is on the right.

                               +-------------------+
    (1)  .   .   .   .         |(1)  .   .   .   . |
                               |   +-----------+   |
     .  (0)  .   .   .         | . |(0)  .   . | . |
                               |   |           |   |
     .   .   .   2   .         | . | .   .   2 | . |
                               |   +-----------+   |
     .   .   1   .   .         | .   .   1   .   . |
                               |                   |
     .   .   .   .   1         | .   .   .   .   1 |
                               +-------------------+

1. Olga holds one doll, who must be Vera. Some doll has to cover the 1 in the bottom right corner,
   so the outer one does. Drag from Olga's face to that corner. Both plain 1s turn green, and the
   tree says "Olga 0/1", since her child is still *asleep*, which means not yet drawn.
2. The 2 has to be inside Vera as well. She can't go lower, or she'd cover a 1, and she can't go
   further right, or she'd share Olga's edge. Drag from Vera's face to the 2.
3. The message says "Solved! Every doll is in her place." Then it says "Olga opens, and out comes
   Vera."

## What's proved

`stet prove` shows that these hold for every puzzle and every sequence of moves, even on a board
from damaged storage. They don't say that working out an answer can't crash or run forever.

- **An outline is accepted exactly when it's on the board and keeps rules 1 and 2.** So no board
  has two that cross or share an edge. It changes no other doll. A refused one changes nothing, and
  the reason is a true one.
- **A board counts as solved exactly when every doll is drawn, and every clue is exact.** Outlines are
  counted and parents are found as rules 3 and 4 say, so no generation is skipped. A drawn doll is
  content exactly when she has as many children as her face says, and crowded when she has more.
- **The tree has each drawn doll once, under her parent,** with a row above her for each outline that
  contains her. The order of opening has her once, after all who hold her, and she's hidden exactly
  while her parent is shut.
- **A puzzle that the solver solves has just one answer.** The generator only gives out such puzzles,
  and a test gives the solver each of the shelf's 24.
- **A hint is never wrong.** It points out a wrong outline or visible mark, in the order given under
  Hints, or else offers a sleeping doll her outline in the answer. Marks that aren't wrong make no
  difference to that offer. Its ringed clues, with the faces' places and counts and the drawn dolls,
  are enough to rule out her other outlines. The list of clues to draw and read out has just those.
- **A stroke of the pencil changes no outline, no other cell's mark and no hidden mark.** It refuses
  only a reach that doesn't start at a sleeping face, and rubbing out at a drawn doll's face. It
  ignores a solved board, and a mark that doesn't suit its cell. Otherwise it does what was asked.
  Every mark suits its cell, and the only hidden ones are drawn dolls' reaches and a solved board's.
- **Inking gives each doll the reach that she's showing, and changes nothing else.** A reach stays in
  pencil only if it would break rule 1 or 2, and the reason found for that is a true one.
- **A save that's read back as it was written gives the same outlines and marks.** Saved marks make
  no difference to the outlines that open.
- **The counts and the list of unfinished boards are right** for the saves that are found, unless
  their clues were edited by hand. Listing them never makes a puzzle again.

## What's only tested

`stet test --scripts` checks everything around those rules. It needs Chromium, the only browser that
has been tried. No real phone or screen reader has been, and Stet's pages are experimental.

- **An address goes on opening the same puzzle.** Tests pin the shelf, 270 new families and 13 days,
  and read one back from the page. A change that spared all of those could pass.
- **The generator finishes, and each clue has a cell of its own.** That the solver solves anything is
  only tested too. It only rules outlines out, which is what "you never need to guess" means.
- **There's always a hint until the puzzle is solved,** and it rings few clues. Tests pin which doll
  it asks for, and compare the solver and the hints with an exhaustive search and a slow player.
- **Taps and keys become the right moves,** with double presses, slips and zooming, and a solved board
  ignores drawing. Touch is emulated.
- **Moves are saved, undone and shared between tabs.** That includes which of two clashing reaches
  is inked, finding the unfinished saves, and recording when each was changed.
- **The page shows what the rules give.** That covers the address, the board, the rings' cells, the
  messages and when they go, the pencil's reasons, the tree's picture, the opening, the tiles in
  Puzzles, what a screen reader is given, and what's in sight in about 100 sizes of window.

Four tests also play generated moves on the page, and compare it with a separate model of the rules.
The sounds, and the motion between one step of an animation and the next, aren't tested.

## Rules that must always hold

- Rules 1 and 2 hold at every moment. The page refuses an outline that would break one, and says why.
- Marks never change which outlines are accepted, what a number or a face shows, the family tree, or
  whether the puzzle is solved.
- A hint calls a mark wrong only if the answer contradicts it, and never asks for a doll while a wrong
  mark is showing.
- Inking gives a doll no outline but her own reach, and never changes a doll who's already drawn.
- Undo, Redo, a reload and another tab each give outlines and marks that were on the board together.
  One Undo after inking gives back exactly those that were there before it.
- Choosing a puzzle, closing a dialog or zooming never changes any puzzle's outlines or marks, and
  never leaves anything half drawn.
- However the page is zoomed, fingers can get back to the message and the buttons.

## The page's other rules

### Drawing

| To | Mouse or finger | Keyboard, on the board |
|-|-|-|
| Draw a doll | Drag between opposite corners, or tap one and then the other | Arrows, and Space at each corner |
| Draw a doll of one cell | Tap her face twice | Space twice |
| Resize her | Drag her gold bead | Space on the bead, and at her new corner |
| Rub her out | Tap her face | Delete or Backspace |

- An outline is finished, and joins the family tree, once it's let go and accepted, whether or not
  it's the right one. Numbers and faces may disagree while you work, and show it. Sleeping dolls show
  their names on the plank under the tree.
- Escape lets go of anything half drawn. So do switching the pencil, inking, opening a dialog, a
  second finger and any other way of zooming.
- Ctrl+Z and Ctrl+Shift+Z undo and redo. Changes to outlines and to marks are all moves in one Undo.
- Start over clears both at once, and doesn't ask first. It can be undone, but not after a reload or
  another puzzle.
- A solved board hides its marks, and ignores drawing and P, until you start over or undo. It has no
  Pencil or Undo button, so only Ctrl+Z undoes there, and that brings the marks back.
- Open again begins the opening from its start, even if one is under way. Only one ever runs.
- The keys P, H and I need a Latin keyboard layout.

### Clicks and touches

- A press that never strays more than 8 pixels from where it began, or never leaves that cell, is a
  tap on that cell. That's so by finger or mouse, with the pencil on or off. Those are the page's own
  pixels, which grow as it's zoomed.
- One finger on the board draws, zoomed or not. Two zoom and move the page, and from when the second
  lands anywhere until the last one lifts, none of them draws, rubs out or marks.
- After a click or tap that closes a dialog, or one on "Next puzzle", a second press within half a
  second and 24 pixels does nothing. A press elsewhere works at once, and so does any key.

### The pencil

The Pencil button, or P, switches it. While it's on, gestures on the board change only marks, and
marks stay in sight when it's off.

| To | Mouse or finger | Keyboard, on the board |
|-|-|-|
| Mark a reach | Drag from a sleeping face to any other cell, or tap one and then the other | Space on each |
| Rub it out | Tap her face | Space or Delete on her face |
| Mark a depth | Tap a cell with no clue, for 0, then 1, and so on | Space, or the digit |
| Rub it out | Tap past the highest, which is half the board's side, rounded up | Delete |

- It's off whenever a puzzle opens, but choosing the one that's already open doesn't switch it.
  Switching drops a refusal, but isn't a move, so a hint stays.
- A doll has one reach at most, which may cover any face and cross anything. It's hidden while she's
  drawn, and returns if she's rubbed out. One that ends on her own face changes nothing.
- A drag that doesn't start on a sleeping face is refused. So is a tap or Delete on a drawn doll's
  face, so that a hidden reach can't be lost unseen. The tap that ends a reach may be on any cell.
- Any other tap on a plain number does nothing. Nor does a digit on a clue, or with the pencil off.

### Inking

- While a reach is showing, the message is the count of dolls drawn and the link "Ink my reaches", in
  place of a lesson's tip. Every other message comes first, and the key I still inks under one. With
  no reach showing, I does nothing at all, so a hint or a half-drawn outline stays.
- It draws the dolls whose reaches are showing, and never looks at the answer. It works with the
  pencil on or off, and doesn't switch it. It's one move, which keeps every mark and can solve the
  puzzle. It plays one note, the deepest new doll's.
- Reaches are tried in the faces' reading order, each as if it were drawn by hand, so of two that
  clash, the first is inked. One that would break rule 1 or 2 stays in pencil. The message says how
  many were left and why the first of those was, and rings her face. If none can be inked, that's a
  refusal and not a move.

### Hints

- The Hint button, or H, points out a wrong outline first, then a visible reach that sticks out of her
  outline in the answer, and then a depth that isn't the answer's. Of several marks it rings the first
  in reading order, and "Rub it out" removes just that one. Its links work with the pencil on or off.
- If nothing is wrong, it names a doll who can be worked out. It rings every number that's needed,
  even one that first narrows down another doll. It also rings each other sleeping doll who's needed
  as an obstacle to anyone's outline.
- The faces' places and counts need no rings, so an outline with another face on its rim is ruled out
  from the start. So is one whose sum is wrong: a doll's count and the counts of all the faces inside
  her add up to the number of those faces.
- After the message, a screen reader is told of exactly the clues that a hint rings, in reading order.
  It hears each one's number or whose face it is, and its row and column. The doll or mark that the
  message names has a ring too, but isn't one of those clues. Any cell that has a ring, even for a
  refusal, is read as "Ringed" for as long as that shows.

### Choosing a puzzle

- The page reopens at your last puzzle, which is the last one opened in any tab.
- The address always names the open puzzle, so it opens the same one for a friend. One whose `puzzle`
  names none opens your last, and says so until your next move or another puzzle.
- In the Puzzles dialog, a solved puzzle of the shelf is painted. It stays so after Undo or Start over,
  and a screen reader then calls it "solved before".
- A board is *unfinished* if it has an outline or a mark, and isn't solved now. Its tile shows a
  count, such as "2 of 5 dolls drawn", which is always that of the board that you get by choosing it.
- "Unfinished" lists the eight such daily or new families that were changed last, in any tab, with the
  latest first. Older ones move up when there's room. Opening one isn't a change, and nor is a refusal,
  or drawing a doll or a mark just as it was.

### Saving

- Outlines and marks are saved in the browser as you draw. A save that can't be read opens blank, and
  a browser that's killed can lose its last minute of them.
- Tabs share a puzzle's outlines and marks. A move is made on the newest saved board, and another
  tab's move empties Undo.
- A tab whose save has failed says so, and won't save over another's later work. Once that notice is
  dismissed, it doesn't come back in that puzzle. What couldn't be saved goes, without asking, at a
  reload or when another puzzle is opened.
- An unfinished family's clues are saved with its outlines, in about a kilobyte, so that Puzzles
  needn't make it again. One that was saved without them joins the list at its next move.

### What's in sight

These are for the browser's default font size. site/layout.css says which window gets which layout.

- The whole board, the whole message and the five buttons are in sight together in every window that's
  at least 480×320, 360×390 or 320×480. The board shrinks only as far as that needs.
- A phone on its side has the board on the left. An upright one has it at full width if there's room,
  with the tree under the buttons, and at 390×740 the tree's first two generations are in sight too.
- A puzzle opens at the top of the page.
- From 320 pixels wide, the page's name takes two lines at most.

## The code

`stet release` writes the site to site/dist. The files below are in site/src, unless they have a
folder of their own.

| Part | Files |
|-|-|
| The rules, with their claims | grid, puzzle, board, nesting, sheet, sketch, unfinished |
| Solving and making puzzles | solver, hints, generator, lessons, collection, catalog |
| From a press to a move | pointer, zoom, double_press, pen, tools |
| Other state | game, opening, progress, sketchbook, sound, page_layout |
| What to say and where to draw it | message, words, dolls, rings, tree_layout |
| The longer proofs | solver, hints and tree_layout, in site/src/proofs |
| Views, most with a style sheet of their own | app, play, board_view, board_art, marks_art, lids, family_tree, art, status, toolbar, puzzles_dialog, help |
| Colors, and the three layouts | site/style.css, site/layout.css |
| Tests of one module | The .tests file of the same name |
| Tests of one subject | addresses, navigation, saving, pencil, ink, hints_and_rings, screen, and test/zoom.mjs for a page that stays zoomed in |
| The tests' helpers | helpers for puzzles, player for the page |
| Separate models of the rules | model, session |

Those two models and the spec functions look like copies of the code that they check. Keep them
apart from it, so that one slip can't change both.

Daily and new puzzles are made from a seed, and outlines are saved under a puzzle's address. So a
change to the generator or to what the solver can solve would put another puzzle under them. If
addresses.tests fails, undo the change or give the new puzzles new addresses. The generator draws
only those random numbers that Stet promises to keep the same from one release to the next.

The page uses Stet's look, icons, dialog, shortcuts and extra/undo. It leaves these parts:

- extra/tree_view draws rows to open and select, and the family tree is a picture whose dolls move.
- toasts would put a message in the window's corner, and these belong under the board until the next move.
- extra/zoomable pans with drags and arrow keys, which here draw. The browser zooms the page.
- extra/gestures moves a picture under the fingers, and here two fingers are the browser's.
