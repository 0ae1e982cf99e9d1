import test_tabs { BrowserTab, css, open_tab, wait }
import ./catalog
import ./player { Pixel, Pointer, center_of, drag, open_on_phone, outline, reach_of, status }

with test_tabs

fn press_twice(tab: BrowserTab, pointer: Pointer, at: Pixel, gap: Duration = 150ms) {
  pointer.press(tab, at)
  wait(gap)
  pointer.press(tab, at)
}

test "a double click on a puzzle's tile spares the doll whose face comes under it" {
  tab = open_tab("/?puzzle=2")
  drag(tab, (4, 1), (4, 3))
  tab.visit("/?puzzle=3")
  tab.click("Puzzles")
  press_twice(tab, :mouse, (464.0, 240.0), gap: each(80ms, 300ms, 450ms))
  expect tab.address() == "/?puzzle=2" and outline(tab, "olga") == (4, 1, 4, 3)
  expect tab.is_disabled("Undo")
  other = open_tab("/?puzzle=2")
  expect outline(other, "olga") == (4, 1, 4, 3)
  other.close()
  wait(1s)
  Pointer.mouse.press(tab, (464.0, 240.0))
  expect outline(tab, "olga") is none
}

test "and so does a double tap" {
  tab = open_on_phone("4")
  drag(tab, (5, 5), (3, 5))
  tab.visit("/?puzzle=3")
  tab.tap("Puzzles")
  press_twice(tab, :finger, (296.0, 377.0))
  expect tab.address() == "/?puzzle=4" and outline(tab, "zoya") == (3, 5, 5, 5)
  tab.reload()
  expect outline(tab, "zoya") == (3, 5, 5, 5)
}

test "a double click on a tile picks no corner and makes no mark, but a drag elsewhere works" {
  tab = open_tab("/?puzzle=3")
  tab.click("Puzzles")
  press_twice(tab, :mouse, center_of(tab, "2. Side by side"))
  expect status(tab) == catalog.shelf[1].tip and tab.count(css(".draft")) == 0
  tab.click("Pencil")
  tab.click("Puzzles")
  press_twice(tab, :mouse, center_of(tab, "2. Side by side"))
  expect tab.count(css("dialog, .penciled, .reach, .draft")) == 0
  tab.click("Puzzles")
  tab.click("2. Side by side")
  drag(tab, (2, 3), (1, 1))
  expect reach_of(tab, "vera") == (1, 1, 2, 3)
}
