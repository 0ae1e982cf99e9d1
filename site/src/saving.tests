// What's saved in the browser, and what happens when that's damaged, full or shared with a tab.
import test_tabs { css, open_tab }
import ./helpers { box }
import ./player { drag, outline, penciled, reach_of, status, tap }

with test_tabs

test "each puzzle keeps its own outlines, and Undo doesn't reach into another" {
  tab = open_tab("/")
  drag(tab, (1, 1), (2, 2))
  tab.click("Skip to the next puzzle")
  expect tab.count(css(".outline")) == 0 and tab.is_disabled("Undo")
  tab.click("Previous puzzle")
  tab.reload()
  expect outline(tab, "vera") == (1, 1, 2, 2)
}

test "a save that has an outline, a reach and a depth opens with all three" {
  tab = open_tab("/")
  saved = `{"outlines":[{"left":0,"top":0,"right":5,"bottom":5}],"notes":[`
    + `{"cell":{"column":2,"row":3},"mark":{"reach":{"column":1,"row":2}}},`
    + `{"cell":{"column":3,"row":3},"mark":{"depth":1}}]}`
  tab.store(:local, "sketch-2", saved)
  tab.visit("/?puzzle=2")
  expect outline(tab, "nina") == (0, 0, 5, 5) and reach_of(tab, "vera") == (1, 2, 2, 3)
  expect penciled(tab, (3, 3)) == 1
  expect status(tab) == "1 of 3 dolls drawn. Ink my reaches"
}

test "a save from before the pencil opens, and takes marks" {
  tab = open_tab("/")
  tab.store(:local, "sketch-2", `{"outlines":[{"left":0,"top":0,"right":5,"bottom":5}]}`)
  tab.visit("/?puzzle=2")
  expect outline(tab, "nina") == (0, 0, 5, 5) and tab.count(css(".reach, .penciled")) == 0
  tab.click("Pencil")
  for _ in 0..3 { tap(tab, (2, 2)) }
  tab.reload()
  expect outline(tab, "nina") == (0, 0, 5, 5) and penciled(tab, (2, 2)) == 2
  tab.click("Puzzles")
  expect tab.texts(css("#count-2")) == ["1 of 3 dolls drawn"]
}

test "saved outlines that break the rules aren't drawn" {
  tab = open_tab("/")
  good = `{"left":0,"top":0,"right":3,"bottom":3}`
  crossing = `{"left":1,"top":1,"right":4,"bottom":2}`
  tab.store(:local, "sketch-1", "\{\"outlines\":[{good},{crossing}]}")
  expect outline(tab, "olga") == (0, 0, 3, 3) and outline(tab, "vera") is none
  tab.store(:local, "sketch-1", "nonsense")
  tab.reload()
  expect tab.count(css(".outline")) == 0
}

test "two tabs can draw on one puzzle, and neither undoes the other's work" {
  (one, other) = (open_tab("/"), open_tab("/"))
  drag(one, (1, 1), (3, 2))
  drag(other, (0, 0), (4, 4))
  expect status(one) == "Solved! Every doll is in her place."
  one.press("ctrl+z")
  expect outline(one, "olga") == (0, 0, 4, 4)
}

test "a move keeps what another tab drew while this one wasn't listening" {
  tab = open_tab("/?puzzle=3")
  player.store(tab, "3", [box(0, 0, 6, 6)], is_heard: false)
  drag(tab, (2, 2), (4, 3))
  tab.reload()
  expect outline(tab, "nina") == (0, 0, 6, 6) and outline(tab, "vera") == (2, 2, 4, 3)
}

test "a tab that couldn't save doesn't erase what another has saved since" {
  tab = open_tab("/?puzzle=3")
  tab.set_storage_full(true)
  drag(tab, (2, 2), (2, 3))
  tab.set_storage_full(false)
  other = open_tab("/?puzzle=3")
  drag(other, (0, 6), (6, 0))
  drag(tab, (2, 2), (4, 3))
  expect outline(tab, "vera") == (2, 2, 4, 3) and outline(other, "nina") == (0, 0, 6, 6)
  expect tab.has_text(css("body"), "Your changes couldn't be saved on this device.")
}

test "a puzzle can be solved even if nothing can be saved" {
  tab = open_tab("/")
  tab.set_storage_full(true)
  drag(tab, (1, 1), (3, 2))
  drag(tab, (0, 0), (4, 4))
  expect status(tab) == "Solved! Every doll is in her place."
}

test "the next move saves what couldn't be saved before, even over damaged storage" {
  tab = open_tab("/?puzzle=3")
  tab.store(:local, "sketch-3", "nonsense")
  tab.set_storage_full(true)
  drag(tab, (2, 2), (4, 3))
  tab.set_storage_full(false)
  drag(tab, (0, 6), (6, 0))
  tab.reload()
  expect outline(tab, "vera") == (2, 2, 4, 3) and outline(tab, "nina") == (0, 0, 6, 6)
}

test "the notice of a failed save stays dismissed until another puzzle can't be saved" {
  notice = "Your changes couldn't be saved on this device."
  tab = open_tab("/?puzzle=2")
  tab.set_storage_full(true)
  drag(tab, (5, 5), (0, 0))
  expect tab.has_text(css("body"), notice)
  tab.click("Dismiss")
  drag(tab, (4, 1), (4, 3))
  expect outline(tab, "nina") == (0, 0, 5, 5) and outline(tab, "olga") == (4, 1, 4, 3)
  expect not tab.has_text(css("body"), notice)
  tab.click("Skip to the next puzzle")
  drag(tab, (0, 6), (6, 0))
  expect tab.has_text(css("body"), notice)
}
