# Dolls Inside Dolls

A logic puzzle in a web page. Seen from above, a family of nesting dolls is rectangles inside
rectangles. You draw their outlines from two kinds of clue, a family tree grows beside the board,
and when you've solved it the dolls open one after another.

There are 24 puzzles on the shelf, of which the first four are lessons, a puzzle for each day, and
new ones in three sizes. A puzzle's address opens the same puzzle for a friend. Your outlines are
saved in the browser as you draw.

    stet run --watch    # serves it at http://127.0.0.1:8080
    stet test           # needs Node 22.15 or later, and Chromium
    stet prove
    stet release        # writes the site to site/dist

It's written in Stet, whose pages are experimental. It has only been tried in Chromium.

## How to play

| To | Mouse or finger | Keyboard, on the board |
|-|-|-|
| Draw a doll | Drag between opposite corners, or tap one and then the other | Arrows, and Space at each corner |
| Draw a doll of one cell | Tap her face twice | Space twice |
| Resize her | Drag her gold bead | Space on the bead, and at her new corner |
| Rub her out | Tap her face | Delete |

Escape lets go of an outline. Ctrl+Z and Ctrl+Shift+Z undo and redo, and H gives a hint. A hint
points out a wrong outline, or else a doll that can be worked out and the clues to start from.

## The rules

1. A doll is a rectangle with exactly one face in its corners.
2. Outlines never cross or share an edge. The page refuses one that would, and says why.
3. A plain number equals the number of outlines around its cell.
4. A doll's parent is the smallest finished outline that contains her, and a face counts her children.

The brief left some things open, and they're decided like this:

- A face can be in any of the four corners.
- Two outlines may meet at the tip of a corner, and an outline may run along the board's rim.
- An outline is *finished* once it's let go and accepted, whether or not it's the right one.
- Rules 1 and 2 hold at every moment. Numbers and faces may disagree while you work, and show it.
- A solved board ignores drawing until you start over or undo. It stays marked as solved on the shelf.

## What's proved

These hold for every puzzle and every sequence of moves.

- No board has two outlines that cross or share an edge, even one loaded from damaged storage. The
  claims define those words cell by cell, apart from the code that tests for them.
- An outline is accepted exactly when it's on the board, has one face in its corners, and keeps
  rule 2. It changes no other doll, and a refused one changes nothing.
- A cell's depth is the number of outlines around it.
- A doll's parent is the smallest outline that contains her, and she has none only if none does. No
  generation is skipped, and a parent is larger than her child.
- A board counts as solved exactly when every doll is drawn, and every number and face is exact.
- The order of opening includes every drawn doll, and none comes before a doll that holds her.

## What's only tested

- **That a puzzle has just one answer, and needs no guessing.** The generator checks on every call
  that the solver can solve its puzzle, but the solver's reasoning isn't proved. Tests compare it
  with a separate, exhaustive search, on all 24 shelf puzzles, on 39 generated ones, and on random
  small ones.
- That the generator finishes, and that hints lead to the answer.
- All that's on the screen: turning gestures into outlines, the marks on the clues, the messages,
  the tree's layout, the steps of the opening, saving, Undo, and playing in two tabs.

The sounds, and the motion between one step of an animation and the next, aren't tested.

## The code

It's all in site/src.

| Part | Files |
|-|-|
| The rules, with their claims | grid, puzzle, board, nesting |
| Solving and making puzzles | solver, hints, generator, lessons, collection, catalog |
| State | game, pen, opening, progress, sound |
| What to say and where to draw it | dolls, words, tree_layout |
| Views, most with a style sheet of their own | app, play, board_view, board_art, lids, family_tree, art, status, toolbar, shelf, help |

Daily and new puzzles are made from a seed, so a change to the generator changes what their
addresses open.

The page uses Stet's look, icons, dialog, shortcuts and extra/undo. It leaves these parts:

- extra/tree_view draws rows to open and select, and the family tree is a picture whose dolls move.
- toasts would put a message in the window's corner, and these belong under the board until the next move.
- extra/zoomable pans with drags and arrow keys, which here draw. The largest board fits a phone.
