# Dolls Inside Dolls

A logic puzzle in a web page. Seen from above, a family of nesting dolls is rectangles inside
rectangles. You draw their outlines from two kinds of clue, a family tree grows beside the board,
and when you've solved it the dolls open one after another.

There are 24 puzzles on the shelf, of which the first four are lessons, a puzzle for each day, and
new ones in three sizes. The page reopens at your last puzzle. The address always names the one
that's open, so it opens the same puzzle for a friend. One whose `puzzle` names none opens your last,
and says so until your next move or another puzzle. Your outlines and pencil marks are saved in the
browser as you draw.

    stet run --watch    # serves it at http://127.0.0.1:8080
    stet test --scripts # needs Node 22.15 or later, and Chromium
    stet prove
    stet release        # writes the site to site/dist

It's written in Stet, whose pages are experimental. It has only been tried in Chromium.

## How to play

| To | Mouse or finger | Keyboard, on the board |
|-|-|-|
| Draw a doll | Drag between opposite corners, or tap one and then the other | Arrows, and Space at each corner |
| Draw a doll of one cell | Tap her face twice | Space twice |
| Resize her | Drag her gold bead | Space on the bead, and at her new corner |
| Rub her out | Tap her face | Delete |

Escape lets go of an outline. Ctrl+Z and Ctrl+Shift+Z undo and redo, and H gives a hint. A hint
points out a wrong outline or mark, or else a doll that can be worked out and the clues to start from.
It rings every number that's needed, even one that first narrows down another doll. It also rings each
sleeping doll who's needed as an obstacle to anyone's outline, unless she's the one asked for.
The faces' places and counts need no rings, so an outline with another face on its rim is ruled out
from the start. So is one whose sum is wrong: a doll's count and the counts of all the faces inside
her add up to the number of those faces. Sleeping dolls show their names on the shelf under the
family tree.

A screen reader is told of exactly the clues that a hint rings, after the message and in reading
order: each one's number or whose face it is, and its row and column. The doll or mark that a hint is
about has a ring too, but the message names it, so it isn't one of those clues. Any cell that has a
ring, even for a refusal, is read as "Ringed" for as long as that shows.

The Pencil button, or P, switches to marks for what you've only half worked out. A *reach* says that
a doll covers at least a rectangle, and a *depth* says how many dolls will surround a cell.

| With the pencil on, to | Mouse or finger | Keyboard, on the board |
|-|-|-|
| Mark a reach | Drag from a sleeping face to another cell, or tap one and then the other | Space on each |
| Rub it out | Tap her face | Space or Delete on her face |
| Mark a depth | Tap a cell with no clue, for 0, then 1, and so on | Space, or the digit |
| Rub it out | Tap past the highest, which is half the board's side, rounded up | Delete |

Once your reaches have grown into the dolls themselves, "Ink my reaches" under the board, or I, draws
them all in one move.

The whole board, the whole message and the five buttons are in sight together in every window that's
at least 480×320, 360×390 or 320×480, and a puzzle opens at the top of the page. The board shrinks
only as far as that needs. A phone on its side has it on the left. An upright one has it at full
width if there's room, with the tree under the buttons, and at 390×740 the tree's first two
generations are in sight too. From 320 pixels up, the page's name takes two lines at most.

### Clicks and touches

These two rules must always hold:

- Choosing a puzzle, closing a dialog or zooming never changes any puzzle's outlines or marks, and
  never leaves anything half drawn.
- However the page is zoomed, fingers can get back to the message and the buttons.

And they work like this:

- After a click or tap that closes a dialog, or one on "Next puzzle", a second press within half a
  second and 24 pixels does nothing. A press elsewhere works at once, and so does any key.
- A press that never strays more than 8 pixels from where it began is a tap on the cell where it
  began, by finger or mouse, with the pencil on or off. So is one that never leaves that cell. Those
  are the page's own pixels, which grow as it's zoomed.
- One finger on the board draws, zoomed or not. Two zoom and move the page, and from when the second
  lands anywhere until the last one lifts, none of them draws, rubs out or marks.
- Opening a dialog, a second finger and any other way of zooming all let go of anything half drawn.

### Limits

- The notice of a failed save doesn't come back in that puzzle once it's dismissed.
- A save that can't be read opens blank.
- "Your last puzzle" is the last one opened in any tab.
- P, H and I need a Latin keyboard layout.
- What's promised to be in sight is for the browser's default font size.

## The rules

1. A doll is a rectangle with exactly one face in its corners.
2. Outlines never cross or share an edge. The page refuses one that would, and says why.
3. A plain number equals the number of outlines around its cell.
4. A doll's parent is the smallest finished outline that contains her, and a face counts her children.

The brief left some things open, and they're decided like this:

- A face can be in any of the four corners.
- Two outlines may meet at the tip of a corner, and an outline may run along the board's rim.
- An outline is *finished* once it's let go and accepted, whether or not it's the right one.
- Rules 1 and 2 hold at every moment. Numbers and faces may disagree while you work, and show it.
- A solved board ignores drawing until you start over or undo. It has no Undo button, so only Ctrl+Z
  undoes there. After either, the puzzle stays painted on the shelf, and a screen reader calls it
  "solved before".
- Open again begins the opening from its start, even if one is under way. Only one ever runs.
- Start over doesn't ask first. It can be undone, but not after a reload or another puzzle.
- Tabs share a puzzle's outlines and marks. A move is made on the newest saved board, and another
  tab's move empties Undo. A tab whose save has failed says so, and won't save over another's later
  work.
- The page doesn't ask before leaving outlines or marks that it couldn't save. They go at a reload,
  or when another puzzle is opened.
- Saves needn't outlast a crash. A browser that's killed can lose its last minute of them.

The pencil has three rules that must always hold:

- Marks are only notes. They never change which outlines are accepted, what a number or a face
  shows, the family tree, or whether the puzzle is solved.
- A hint calls a mark wrong only if the answer contradicts it, and never asks for a doll while a
  wrong mark is showing.
- Undo, Redo, a reload and another tab each give outlines and marks that were on the board together.

And it works like this:

- It's off whenever a puzzle opens. Choosing the one that's already open leaves it as it is.
  Switching lets go of anything half drawn and drops a refusal, but isn't a move, so a hint stays.
- While it's on, gestures on the board change only marks. Marks stay in sight when it's off.
- A doll has one reach at most, which may cover any face and cross anything. It's hidden while she's
  drawn, and returns if she's rubbed out. One that ends on her own face changes nothing.
- A drag that doesn't start on a sleeping face is refused. So is a tap or Delete on a drawn doll's
  face, so that a hidden reach can't be lost unseen. The tap that ends a reach may be on any cell.
- A tap on a plain number does nothing. Nor does a digit on a clue, or with the pencil off.
- Changing a mark is a move, in the same Undo as the outlines, and Start over clears both at once.
- A solved board hides its marks, has no Pencil button and ignores P. Undoing brings them back.
- A hint points out a wrong outline first, then a visible reach that sticks out of her outline in the
  answer, and then a depth that isn't the answer's. Of several marks it rings the first in reading
  order, and "Rub it out" removes just that one. Its links work with the pencil on or off.

Inking has two rules that must always hold:

- It gives a doll no outline but her own reach, and never changes a doll who's already drawn.
- One Undo after it gives back exactly the outlines and marks that were there before.

And it works like this:

- While a reach is showing, the message is the count of dolls drawn and the link, in place of a
  lesson's tip. Every other message comes first, and I still works under one.
- It draws the dolls whose reaches are showing, and never looks at the answer. It's one move, which
  keeps every mark and can solve the puzzle. It plays one note, the deepest new doll's.
- It works with the pencil on or off, leaves that as it was, and lets go of anything half drawn.
- With no reach showing, I does nothing at all, so a hint or a half-drawn outline stays.
- **A reach that would break rule 1 or 2 stays in pencil, and the others are inked.** The ticket
  didn't say what happens then. They're tried in the faces' reading order, each as if it were drawn
  by hand, so of two that clash, the first is inked. The message says how many were left, and why the
  first of those was, and rings her face. If none can be inked, that's a refusal and not a move.

Puzzles lists what you've left unfinished:

- A board is *unfinished* if it has an outline or a mark, and isn't solved now.
- "Unfinished" has the eight daily or new families of that kind that were changed last, in any tab,
  with the latest first. Opening one isn't a change. Older ones move up when there's room.
- Each shows a count, such as "2 of 5 dolls drawn", and so does an unfinished one of the shelf's 24.
  That's always the count of the board that you get by choosing it.
- Drawing a doll or a mark just as it was isn't a change, and nor is a refusal.
- An unfinished family's clues are saved with its outlines, in about a kilobyte, so that Puzzles
  needn't make it again. One that was saved without them joins the list at its next move.

## What's proved

These hold for every puzzle and every sequence of moves. They're about the answers that the rules
give, and don't say that working one out can't crash or run forever. The page around the rules is
only tested: turning a tap or a key into a move, showing the result, saving it in the browser, Undo,
and sharing it between tabs.

**The board**

- No board has two outlines that cross or share an edge, even one loaded from damaged storage.
- An outline is accepted exactly when it's on the board, has one face in its corners, and keeps
  rule 2. It changes no other doll. A refused one changes nothing, and the reason is a true one.
  That the page drops the reason once the board changes is only tested.
- A save that's read back as it was written gives the same outlines and marks.
- A cell's depth is the number of outlines around it. A drawn doll is content exactly when she has
  as many children as her face says, and crowded when she has more.
- A board counts as solved exactly when every doll is drawn, and every number and face is exact.

**The family**

- A doll's parent is the smallest outline that contains her, and she has none only if none does. No
  generation is skipped, and a parent is larger than her child.
- The tree's layout has each drawn doll once, under that parent, with a row above her for each
  outline that contains her. The rest are asleep. Turning that into places and lines is only tested.
- The order of opening has every drawn doll once, and none comes before a doll that holds her.
  In the tree, a doll is hidden exactly while her parent is shut.

**The pencil**

- Every mark is one that the pencil could make, even if it's loaded from damaged storage. A reach
  runs from a face to another cell, and a depth is in its range and on a cell with no clue.
- Making or rubbing out a mark changes no outline, no other cell's mark and no hidden mark.
- The pencil refuses only a reach that doesn't start at a sleeping face, and rubbing out at a drawn
  doll's face. It ignores a solved board, and a mark that doesn't suit its cell. Otherwise it does
  what was asked. Which reason a refusal gives is only tested.
- Saved marks make no difference to the outlines that open.
- The visible marks are all but the drawn dolls' reaches, and none on a solved board.

**Inking**

- It changes no mark and no doll who's already drawn, and gives a doll no outline but the reach that
  she was showing.
- Every reach that was showing is inked, unless it would break rule 1 or 2 on the board that inking
  leaves. Then it stays in pencil, and the reason found for that is a true one.
- Which of two clashing reaches is inked, what the message says of those left, and that one Undo
  takes it all back are only tested.

**Unfinished boards**

- A board counts as unfinished exactly when it has an outline or a mark and isn't solved, and its
  count, such as "2 of 5 dolls drawn", is right.
- After a move, a daily or new family qualifies for "Unfinished" exactly if it's unfinished, and
  with that count. Clues that were edited by hand in storage are believed, and can make it wrong.
- "Unfinished" has the eight that qualify and were changed last, or all if there are fewer, once
  each and with the latest first. Listing them never makes a puzzle again. Finding the saves, and
  recording when each was changed, are only tested.

**Puzzles and hints**

- If the solver solves a puzzle, that's an answer and there's no other. So every daily and new
  puzzle has just one answer, since the generator tries again until the solver solves it. So has
  each of the shelf's 24, which a test gives to the solver.
- A hint only calls an outline wrong if it isn't the answer's. While an outline is wrong, there's no
  other kind of hint.
- It only calls a mark wrong if that's visible and the answer contradicts it. It picks the first
  such reach in reading order, or else the first such depth.
- It only asks for a doll if no wrong mark is showing. She's asleep, and the outline that it offers
  is hers in the answer. Other marks make no difference to who's asked for, or to what's ringed.
- Its rings are enough to find her outline by ruling the others out. You may need every face's place
  and count, and the dolls already drawn. But you need no number without a ring, and no other
  sleeping doll as an obstacle unless she's ringed.
- The list of ringed clues, which both the picture and a screen reader go by, has all of a hint's
  clues and no others. Finding their cells, and drawing and saying them, are only tested.

## What's only tested

- **That an address goes on opening the same puzzle.** Tests pin the shelf, 270 new families and 13
  days, and read one family back from the page. A change that spared all of those could pass.
- That the address names the open puzzle, that a wrong one is pointed out, and that each clue has a
  cell of its own where it shows.
- That the generator finishes, and that the solver solves anything at all. "Needs no guessing" means
  that the solver, which only rules outlines out, gets there.
- That there's always a hint until the puzzle is solved, which doll it asks for, and that it rings
  few clues.
- All that's on the screen: turning gestures into outlines and marks, drawing the marks and reading
  them out, showing which clues are met, the messages and their links, the tree's columns, lines,
  names and empty places, the steps of the opening, the browser's storage, Undo, that a solved board
  ignores drawing, the tiles in Puzzles, what's in sight in about 100 sizes of window, and playing
  in two tabs. Four tests play generated moves on the page, with the pencil and without, some of
  them inkings and some another tab's, and compare what it shows with a separate model of the rules.
- Double presses, taps that slip and zooming, with emulated touch, and the text that a screen reader
  is given. No real phone or screen reader has been tried.

The solver and the hints are also compared with a separate, exhaustive search, and the rings with a
separate, slow player. The sounds, and the motion between one step of an animation and the next,
aren't tested.

## The code

It's all in site/src, apart from test/zoom.mjs, which plays the built page while it's zoomed in.

| Part | Files |
|-|-|
| The rules, with their claims | grid, puzzle, board, nesting, sheet, sketch, unfinished |
| Solving and making puzzles | solver, hints, generator, lessons, collection, catalog |
| State | game, pen, double_press, opening, progress, sketchbook, sound |
| What to say and where to draw it | dolls, rings, words, tree_layout |
| The longer proofs | proofs/solver, proofs/hints, proofs/tree_layout |
| Views, most with a style sheet of their own | app, play, board_view, board_art, marks_art, lids, family_tree, art, status, toolbar, shelf, help |

Daily and new puzzles are made from a seed, and outlines are saved under a puzzle's address. So a
change to the generator or to what the solver can solve would put another puzzle under them. If
addresses.tests fails, undo the change or give the new puzzles new addresses. The generator draws
only those random numbers that Stet promises to keep the same from one release to the next.

The page uses Stet's look, icons, dialog, shortcuts and extra/undo. It leaves these parts:

- extra/tree_view draws rows to open and select, and the family tree is a picture whose dolls move.
- toasts would put a message in the window's corner, and these belong under the board until the next move.
- extra/zoomable pans with drags and arrow keys, which here draw. The browser zooms the page.
- extra/gestures moves a picture under the fingers, and here two fingers are the browser's.
