import test_tabs { BrowserTab, css, open_tab }
import ./helpers { box }
import ./player { drag, status }

with test_tabs

// Reads the tiles of the shelf's own 24 that have a count.
fn counted(tab: BrowserTab) -> List<Text> {
  tab.click("Puzzles")
  tiles = tab.texts(css(".chapter .tile:has(.drawn)"))
  tab.click("Close")
  tiles
}

test "a puzzle on the shelf has a count while it's part drawn, even if it was once solved" {
  tab = open_tab("/")
  expect counted(tab).is_empty()
  drag(tab, (0, 0), (4, 4))
  expect counted(tab) == ["1. Mother and daughter 5×5, 2 dolls 1 of 2 dolls drawn"]
  drag(tab, (1, 1), (2, 2))
  expect counted(tab) == ["1. Mother and daughter 5×5, 2 dolls 2 of 2 dolls drawn"]
  drag(tab, (2, 2), (3, 2))
  expect counted(tab).is_empty()
  tab.press("ctrl+z")
  tab.press("ctrl+z")
  tab.click("Skip to the next puzzle")
  expect counted(tab) == ["1. Mother and daughter 5×5, 2 dolls 1 of 2 dolls drawn"]
}

test "a count follows other tabs, and leaves out saved outlines that break the rules" {
  tab = open_tab("/?puzzle=2")
  player.store(tab, "2", [box(0, 0, 5, 5)], is_heard: false)
  tab.click("Puzzles")
  expect tab.texts(css(".drawn")) == ["1 of 3 dolls drawn"]
  player.store(tab, "1", [box(0, 0, 3, 3), box(1, 1, 4, 2)])
  tab.store(:local, "sketch-3", "nonsense")
  expect tab.texts(css(".drawn")) == ["1 of 2 dolls drawn", "1 of 3 dolls drawn"]
  tab.click("2. Side by side")
  expect player.outline(tab, "nina") == (0, 0, 5, 5)
}

test "outlines that couldn't be saved are counted for just as long as choosing would give them" {
  tab = open_tab("/?puzzle=5")
  tab.set_storage_full(true)
  drag(tab, (6, 6), (0, 1))
  tab.click("Puzzles")
  expect tab.texts(css(".drawn")) == ["1 of 4 dolls drawn"]
  tab.click("5. Tea for four")
  expect status(tab) == "1 of 4 dolls drawn."
  tab.click("Skip to the next puzzle")
  expect counted(tab).is_empty()
  tab.click("Previous puzzle")
  expect status(tab) == "0 of 4 dolls drawn."
}
