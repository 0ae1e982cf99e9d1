import test_tabs { BrowserTab, css, open_blank_tab, open_tab }
import time
import ./player { drag }

with test_tabs

fn title(tab: BrowserTab) -> Text { tab.texts(css("#title")).join("") }

test "a puzzle is chosen from the shelf, and Back returns to the one before" {
  tab = open_tab("/")
  expect tab.is_disabled("Previous puzzle")
  tab.click("Puzzles")
  expect tab.count(css(".tile")) == 24
  expect tab.texts(css(".tile small"))[4] == "7×7, 4 dolls"
  tab.click("5. Tea for four")
  expect title(tab) == "5. Tea for four" and tab.count(css("dialog")) == 0
  expect tab.texts(css(".face")) == ["1", "0", "0", "2"]
  tab.click("Previous puzzle")
  expect title(tab) == "4. The neighbors"
  tab.back()
  tab.back()
  expect title(tab) == "1. Mother and daughter"
}

test "the page reopens at the last puzzle, even if the address is nonsense" {
  open_tab("/").click("Skip to the next puzzle")
  expect title(open_tab("/")) == "2. Side by side"
  expect title(open_tab("/?puzzle=99")) == "2. Side by side"
}

test "another tab's choice doesn't change this one's puzzle" {
  tab = open_tab("/")
  _ = open_tab("/?puzzle=9")
  expect title(tab) == "1. Mother and daughter"
}

test "a new family's address gives a friend the same puzzle" {
  tab = open_tab("/")
  tab.click("Puzzles")
  tab.click("New large")
  expect title(tab) == "A large family" and tab.count(css(".grid-line")) == 12
  friend = open_tab(tab.address(), browser: "friend")
  expect friend.texts(css(".face, .depth")) == tab.texts(css(".face, .depth"))
}

test "today's family goes by the player's own date" {
  for (zone, offset) in [("Pacific/Kiritimati", 14), ("Etc/GMT+12", -12)] {
    tab = open_blank_tab()
    tab.set_time_zone(zone)
    tab.visit("/")
    tab.click("Puzzles")
    tab.click("Today's family")
    expect title(tab) == "The family of {time.date(Clock.now() + 1h * offset)}"
  }
}

test "a solved puzzle is painted on the shelf" {
  tab = open_tab("/")
  drag(tab, (0, 0), (4, 4))
  drag(tab, (1, 1), (3, 2))
  tab.reload()
  tab.click("Puzzles")
  expect tab.texts(css(".tile.solved b")) == ["1. Mother and daughter"]
}
