import test_tabs { css, open_tab }
import ./player { drag, outline, status, tap }

with test_tabs

test "Undo and Redo step through the moves, and skip refusals and repeats" {
  tab = open_tab("/")
  expect tab.is_disabled("Undo") and tab.is_disabled("Start over")
  drag(tab, (1, 1), (2, 2))
  drag(tab, (1, 1), (3, 3))
  drag(tab, (1, 1), (3, 3))
  drag(tab, (0, 0), (2, 2))
  tab.click("Undo")
  expect outline(tab, "vera") == (1, 1, 2, 2) and tab.count(css(".refusal")) == 0
  tab.press("ctrl+z")
  expect outline(tab, "vera") is none and tab.is_disabled("Undo")
  tab.press("ctrl+shift+z")
  tab.click("Redo")
  expect outline(tab, "vera") == (1, 1, 3, 3) and tab.is_disabled("Redo")
}

test "starting over drops a half-drawn outline, and can be undone" {
  tab = open_tab("/")
  drag(tab, (1, 1), (2, 2))
  tap(tab, (0, 0))
  tab.click("Start over")
  expect tab.count(css(".outline, .draft")) == 0
  tab.click("Undo")
  expect outline(tab, "vera") == (1, 1, 2, 2)
}

test "each puzzle keeps its own outlines, and Undo doesn't reach into another" {
  tab = open_tab("/")
  drag(tab, (1, 1), (2, 2))
  tab.click("Skip to the next puzzle")
  expect tab.count(css(".outline")) == 0 and tab.is_disabled("Undo")
  tab.click("Previous puzzle")
  tab.reload()
  expect outline(tab, "vera") == (1, 1, 2, 2)
}

test "two tabs can draw on one puzzle, and neither undoes the other's work" {
  (one, other) = (open_tab("/"), open_tab("/"))
  drag(one, (1, 1), (3, 2))
  drag(other, (0, 0), (4, 4))
  expect status(one) == "Solved! Every doll is in her place."
  one.press("ctrl+z")
  expect outline(one, "olga") == (0, 0, 4, 4)
}

test "saved outlines that break the rules aren't drawn" {
  tab = open_tab("/")
  good = `{"left":0,"top":0,"right":3,"bottom":3}`
  crossing = `{"left":1,"top":1,"right":4,"bottom":2}`
  tab.store(:local, "sketch-1", "\{\"outlines\":[{good},{crossing}]}")
  expect outline(tab, "olga") == (0, 0, 3, 3) and outline(tab, "vera") is none
  tab.store(:local, "sketch-1", "nonsense")
  tab.reload()
  expect tab.count(css(".outline")) == 0
}

test "a puzzle can be solved even if nothing can be saved" {
  tab = open_tab("/")
  tab.set_storage_full(true)
  drag(tab, (1, 1), (3, 2))
  drag(tab, (0, 0), (4, 4))
  expect status(tab) == "Solved! Every doll is in her place."
}
