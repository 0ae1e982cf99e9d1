import test_tabs { css, open_tab }
import ./helpers { at, box, depth, reach }
import ./player { drag, outline, penciled, reach_of, status, tap }

with test_tabs

test "Undo and Redo step through the moves, and skip refusals and repeats" {
  tab = open_tab("/")
  expect tab.is_disabled("Undo") and tab.is_disabled("Start over")
  drag(tab, (1, 1), (2, 2))
  drag(tab, (1, 1), (3, 3))
  drag(tab, (1, 1), (3, 3))
  drag(tab, (0, 0), (2, 2))
  tab.click("Undo")
  expect outline(tab, "vera") == (1, 1, 2, 2) and tab.count(css(".refusal")) == 0
  tab.press("ctrl+z")
  expect outline(tab, "vera") is none and tab.is_disabled("Undo")
  tab.press("ctrl+shift+z")
  tab.click("Redo")
  expect outline(tab, "vera") == (1, 1, 3, 3) and tab.is_disabled("Redo")
}

test "starting over drops a half-drawn outline, and can be undone" {
  tab = open_tab("/")
  drag(tab, (1, 1), (2, 2))
  tap(tab, (0, 0))
  tab.click("Start over")
  expect tab.count(css(".outline, .draft")) == 0
  tab.click("Undo")
  expect outline(tab, "vera") == (1, 1, 2, 2)
}

test "Start over works when there are only marks, and can be undone" {
  tab = open_tab("/?puzzle=2")
  player.store(tab, "2", [], marks: [reach(at(5, 5), at(2, 3)), depth(at(0, 2), 3)])
  tab.click("Start over")
  expect tab.count(css(".reach, .penciled")) == 0 and tab.is_disabled("Start over")
  tab.click("Undo")
  tab.reload()
  expect reach_of(tab, "nina") == (2, 3, 5, 5) and penciled(tab, (0, 2)) == 3
}

test "a refusal goes when another tab changes the board" {
  tab = open_tab("/")
  drag(tab, (0, 0), (3, 3))
  drag(tab, (1, 1), (4, 2))
  expect status(tab) == "Outlines can't cross, and that one would cross Olga's."
  player.store(tab, "1", [box(0, 0, 4, 4), box(1, 1, 3, 2)])
  expect status(tab) == "Solved! Every doll is in her place." and tab.count(css(".spotlight")) == 0
}

test "the shortcuts work wherever the focus is" {
  tab = open_tab("/?puzzle=2")
  tab.press("h")
  expect tab.is_visible("Draw it for me")
  tab.click("Draw it for me")
  tab.click("How to play")
  tab.press("ctrl+z")
  expect tab.count(css("#board .outline")) == 1
  tab.click("Close")
  tab.press("ctrl+z")
  expect tab.count(css(".outline")) == 0
}
