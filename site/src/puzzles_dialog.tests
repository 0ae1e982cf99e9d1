import test_tabs { BrowserTab, css, open_blank_tab, open_tab }
import time
import ./player { drag, title }

with test_tabs

test "a puzzle is chosen in Puzzles, and Back returns to the one before" {
  tab = open_tab("/")
  expect tab.is_disabled("Previous puzzle")
  tab.click("Puzzles")
  expect tab.count(css(".tile")) == 24
  expect tab.texts(css(".tile small"))[4] == "7×7, 4 dolls"
  tab.click("5. Tea for four")
  expect title(tab) == "5. Tea for four" and tab.count(css("dialog")) == 0
  expect tab.texts(css(".face")) == ["1", "0", "0", "2"]
  tab.click("Previous puzzle")
  expect title(tab) == "4. The neighbors"
  tab.back()
  tab.back()
  expect title(tab) == "1. Mother and daughter"
}

test "today's family goes by the player's own date" {
  for (zone, offset) in [("Pacific/Kiritimati", 14), ("Etc/GMT+12", -12)] {
    tab = open_blank_tab()
    tab.set_time_zone(zone)
    tab.visit("/")
    tab.click("Puzzles")
    tab.click("Today's family")
    expect title(tab) == "The family of {time.date(Clock.now() + 1h * offset)}"
  }
}

test "a solved puzzle's tile is painted" {
  tab = open_tab("/")
  drag(tab, (0, 0), (4, 4))
  drag(tab, (1, 1), (3, 2))
  tab.reload()
  tab.click("Puzzles")
  expect tab.texts(css(".tile.solved b")) == ["1. Mother and daughter"]
}

fn painted(tab: BrowserTab) -> List<Text> {
  tab.click("Puzzles")
  titles = tab.texts(css(".tile.solved b"))
  tab.click("Close")
  titles
}

test "a wrong answer isn't painted, and a right one stays painted after starting over" {
  tab = open_tab("/")
  drag(tab, (0, 0), (4, 4))
  drag(tab, (1, 1), (2, 2))
  expect painted(tab).is_empty()
  drag(tab, (2, 2), (3, 2))
  tab.click("Start over")
  tab.reload()
  expect painted(tab) == ["1. Mother and daughter"] and tab.count(css("#board .outline")) == 0
}

test "two tabs can solve two puzzles at once, and both are painted" {
  (one, other) = (open_tab("/?puzzle=1"), open_tab("/?puzzle=3"))
  drag(one, (0, 0), (4, 4))
  drag(other, (2, 2), (4, 3))
  drag(other, (0, 6), (6, 0))
  drag(one, (1, 1), (3, 2))
  drag(other, (5, 1), (1, 4))
  expect painted(one) == ["1. Mother and daughter", "3. Grandmother"]
}

test "a tile only calls its board solved while it is" {
  tab = open_tab("/")
  drag(tab, (0, 0), (4, 4))
  drag(tab, (1, 1), (3, 2))
  tab.click("Puzzles")
  tab.click("1. Mother and daughter, solved")
  tab.click("Start over")
  tab.click("Puzzles")
  expect tab.name_of(css(".tile.solved")) == "1. Mother and daughter, solved before"
}
