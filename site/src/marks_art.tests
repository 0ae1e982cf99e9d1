import test_tabs { css, open_tab }
import ./catalog
import ./helpers { at, box, depth, reach }
import ./player { outline, penciled, reach_of, store }
import ./puzzle

with test_tabs

test "saved marks show, apart from a drawn doll's reach and any that break the rules" {
  tab = open_tab("/?puzzle=2")
  store(tab, "2", [box(4, 1, 4, 2)], marks: [
    reach(at(4, 1), at(4, 3)), reach(at(5, 5), at(2, 3)), depth(at(0, 2), 3), depth(at(1, 1), 1),
  ])
  expect reach_of(tab, "nina") == (2, 3, 5, 5) and penciled(tab, (0, 2)) == 3
  expect tab.count(css(".reach, .penciled")) == 2 and outline(tab, "olga") == (4, 1, 4, 2)
}

test "the largest board can have a mark in every cell that takes one" {
  set_time_limit(120s)
  tab = open_tab("/?puzzle=24")
  cells = puzzle.cells(13)
  store(tab, "24", [], marks: cells.map(it => depth(it, 7)) + cells.map(it => reach(it, at(3, 12))))
  full = 169 - catalog.shelf[23].puzzle.numbers.size
  expect tab.count(css(".reach")) == 11 and tab.count(css(".reach, .penciled")) == full
  tab.click("Hint")
  tab.click("Rub it out")
  tab.reload()
  expect tab.count(css(".reach")) == 10 and tab.count(css(".reach, .penciled")) == full - 1
}
