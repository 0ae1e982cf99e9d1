import test_tabs { css, open_tab }
import ./helpers { box }
import ./player {
  Pointer, cursor_words, drag, drag_and_hold, frame, outline, point, press_keys, status, tap,
}

with test_tabs

test "a drag draws a doll, whichever of her corners it starts from" {
  tab = open_tab("/")
  drag(tab, (1, 1), (3, 2))
  expect outline(tab, "vera") == (1, 1, 3, 2)
  drag(tab, (4, 0), (0, 4))
  expect outline(tab, "olga") == (0, 0, 4, 4)
  expect status(tab) == "Solved! Every doll is in her place."
  tap(tab, (1, 1))
  expect outline(tab, "vera") == (1, 1, 3, 2)
}

test "two taps draw a doll, and a tap on her face rubs her out" {
  tab = open_tab("/")
  tap(tab, (1, 1))
  expect status(tab) == "Now pick Vera's far corner, or her face for a doll of one cell."
  point(tab, (2, 3))
  expect frame(tab, ".draft.vera") == (1, 1, 2, 3)
  tap(tab, (2, 3))
  expect outline(tab, "vera") == (1, 1, 2, 3)
  tap(tab, (1, 1))
  expect outline(tab, "vera") is none
  tap(tab, (1, 1))
  tap(tab, (1, 1))
  expect outline(tab, "vera") == (1, 1, 1, 1)
}

test "a stray tap is undone by another, or by starting a drag" {
  tab = open_tab("/")
  tap(tab, (3, 3))
  expect status(tab) == "Now pick the opposite corner."
  tap(tab, (3, 3))
  expect tab.count(css(".draft")) == 0 and tab.count(css(".refusal")) == 0
  tap(tab, (3, 3))
  drag(tab, (1, 1), (2, 1))
  expect outline(tab, "vera") == (1, 1, 2, 1)
}

test "a doll is resized by her far corner, and stops at the board's edge" {
  tab = open_tab("/")
  drag(tab, (1, 1), (2, 2))
  drag(tab, (2, 2), (5, 3))
  expect outline(tab, "vera") == (1, 1, 4, 3)
}

test "an outline that breaks a rule is refused, and the page says why" {
  tab = open_tab("/")
  drag(tab, (0, 0), (3, 3))
  drag(tab, (1, 1), (4, 2))
  expect status(tab) == "Outlines can't cross, and that one would cross Olga's."
  drag(tab, (1, 1), (3, 2))
  expect status(tab) == "That would share an edge with Olga. Leave a cell between them."
  drag(tab, (2, 4), (4, 4))
  expect status(tab) == "A doll needs a face in one of her corners."
  drag(tab, (0, 0), (1, 1))
  expect status(tab) == "A doll has just one face, and that outline has more in its corners."
  expect outline(tab, "olga") == (0, 0, 3, 3) and outline(tab, "vera") is none
  drag(tab, (1, 1), (2, 2))
  expect tab.count(css(".refusal")) == 0
}

test "a finger draws, unless it's interrupted or another lands" {
  tab = player.open_in_window("1", 1280, 800)
  for ending in ["canceled", "second finger", "lifted"] {
    expect outline(tab, "vera") is none
    drag_and_hold(tab, (1, 1), (3, 2), pointer: :finger)
    expect tab.count(css(".draft")) == 1
    if ending == "second finger" {
      Pointer.finger.down(tab, :cell((1, 2)), finger: 2)
      Pointer.finger.up(tab, finger: 2)
    }

    if ending == "canceled" { tab.cancel_touch() } else { Pointer.finger.up(tab) }
    expect tab.count(css(".draft")) == 0
  }

  expect outline(tab, "vera") == (1, 1, 3, 2)
}

test "the keyboard can solve a puzzle, and each cell is described" {
  tab = open_tab("/")
  tab.focus(css("#board"))
  press_keys(tab, "up left right down space right right down")
  expect cursor_words(tab) == "Row 3, column 4: number 2. Inside 0 dolls."
  press_keys(tab, "enter up left left")
  expect cursor_words(tab) == "Row 2, column 2: Vera's face, 0. Inside 1 doll."
  press_keys(tab, "up left space down down down down down right right right right space")
  expect status(tab) == "Solved! Every doll is in her place."
  press_keys(tab, "delete")
  expect outline(tab, "olga") == (0, 0, 4, 4)
}

test "Delete rubs out only the innermost doll" {
  tab = open_tab("/")
  drag(tab, (0, 0), (4, 4))
  drag(tab, (1, 1), (2, 2))
  tab.press("delete")
  expect outline(tab, "vera") is none and outline(tab, "olga") == (0, 0, 4, 4)
}

test "Escape gives up a drag" {
  tab = open_tab("/")
  drag_and_hold(tab, (1, 1), (3, 2))
  tab.press("escape")
  point(tab, (3, 3))
  Pointer.mouse.up(tab)
  expect outline(tab, "vera") is none and tab.count(css(".draft")) == 0
}

test "a right click doesn't begin an outline" {
  tab = open_tab("/")
  tab.right_click(css("#board"))
  expect tab.count(css(".draft")) == 0
  tab.click(css("#board"))
  expect tab.count(css(".draft")) == 1
}

test "an outline that's let go after another tab has solved the puzzle is ignored" {
  tab = open_tab("/")
  drag_and_hold(tab, (1, 1), (2, 2))
  player.store(tab, "1", [box(0, 0, 4, 4), box(1, 1, 3, 2)])
  Pointer.mouse.up(tab)
  expect outline(tab, "vera") == (1, 1, 3, 2) and tab.count(css(".draft")) == 0
  expect status(tab) == "Solved! Every doll is in her place."
}

test "a corner that's been picked is let go when another tab solves the puzzle" {
  tab = open_tab("/")
  tap(tab, (1, 1))
  expect tab.count(css(".draft")) == 1
  player.store(tab, "1", [box(0, 0, 4, 4), box(1, 1, 3, 2)])
  expect status(tab) == "Solved! Every doll is in her place." and tab.count(css(".draft")) == 0
}

test "Backspace rubs out the innermost doll, and the lesson's tip comes back" {
  tab = open_tab("/?puzzle=1")
  tip = status(tab)
  drag(tab, (0, 0), (4, 4))
  drag(tab, (1, 1), (2, 2))
  expect status(tab) == "Every doll is drawn, but 1 number disagrees."
  tab.press("backspace")
  expect outline(tab, "vera") is none and outline(tab, "olga") == (0, 0, 4, 4)
  expect status(tab) == tip and tip.starts_with("Drag from a face")
}
