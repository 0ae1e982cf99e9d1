import test_tabs { BrowserTab, css, open_tab }
import ./helpers { box }
import ./player { Place, drag, is_only_in, is_ringed, outline, status, tap }
import ./puzzle

with test_tabs

test "Undo and Redo step through the moves, and skip refusals and repeats" {
  tab = open_tab("/")
  expect tab.is_disabled("Undo") and tab.is_disabled("Start over")
  drag(tab, (1, 1), (2, 2))
  drag(tab, (1, 1), (3, 3))
  drag(tab, (1, 1), (3, 3))
  drag(tab, (0, 0), (2, 2))
  tab.click("Undo")
  expect outline(tab, "vera") == (1, 1, 2, 2) and tab.count(css(".refusal")) == 0
  tab.press("ctrl+z")
  expect outline(tab, "vera") is none and tab.is_disabled("Undo")
  tab.press("ctrl+shift+z")
  tab.click("Redo")
  expect outline(tab, "vera") == (1, 1, 3, 3) and tab.is_disabled("Redo")
}

test "starting over drops a half-drawn outline, and can be undone" {
  tab = open_tab("/")
  drag(tab, (1, 1), (2, 2))
  tap(tab, (0, 0))
  tab.click("Start over")
  expect tab.count(css(".outline, .draft")) == 0
  tab.click("Undo")
  expect outline(tab, "vera") == (1, 1, 2, 2)
}

test "each puzzle keeps its own outlines, and Undo doesn't reach into another" {
  tab = open_tab("/")
  drag(tab, (1, 1), (2, 2))
  tab.click("Skip to the next puzzle")
  expect tab.count(css(".outline")) == 0 and tab.is_disabled("Undo")
  tab.click("Previous puzzle")
  tab.reload()
  expect outline(tab, "vera") == (1, 1, 2, 2)
}

test "two tabs can draw on one puzzle, and neither undoes the other's work" {
  (one, other) = (open_tab("/"), open_tab("/"))
  drag(one, (1, 1), (3, 2))
  drag(other, (0, 0), (4, 4))
  expect status(one) == "Solved! Every doll is in her place."
  one.press("ctrl+z")
  expect outline(one, "olga") == (0, 0, 4, 4)
}

test "a move keeps what another tab drew while this one wasn't listening" {
  tab = open_tab("/?puzzle=3")
  player.store(tab, "3", [box(0, 0, 6, 6)], is_heard: false)
  drag(tab, (2, 2), (4, 3))
  tab.reload()
  expect outline(tab, "nina") == (0, 0, 6, 6) and outline(tab, "vera") == (2, 2, 4, 3)
}

test "a tab that couldn't save doesn't erase what another has saved since" {
  tab = open_tab("/?puzzle=3")
  tab.set_storage_full(true)
  drag(tab, (2, 2), (2, 3))
  tab.set_storage_full(false)
  other = open_tab("/?puzzle=3")
  drag(other, (0, 6), (6, 0))
  drag(tab, (2, 2), (4, 3))
  expect outline(tab, "vera") == (2, 2, 4, 3) and outline(other, "nina") == (0, 0, 6, 6)
  expect tab.has_text(css("body"), "Your changes couldn't be saved on this device.")
}

test "saved outlines that break the rules aren't drawn" {
  tab = open_tab("/")
  good = `{"left":0,"top":0,"right":3,"bottom":3}`
  crossing = `{"left":1,"top":1,"right":4,"bottom":2}`
  tab.store(:local, "sketch-1", "\{\"outlines\":[{good},{crossing}]}")
  expect outline(tab, "olga") == (0, 0, 3, 3) and outline(tab, "vera") is none
  tab.store(:local, "sketch-1", "nonsense")
  tab.reload()
  expect tab.count(css(".outline")) == 0
}

test "a puzzle can be solved even if nothing can be saved" {
  tab = open_tab("/")
  tab.set_storage_full(true)
  drag(tab, (1, 1), (3, 2))
  drag(tab, (0, 0), (4, 4))
  expect status(tab) == "Solved! Every doll is in her place."
}

test "the next move saves what couldn't be saved before, even over damaged storage" {
  tab = open_tab("/?puzzle=3")
  tab.store(:local, "sketch-3", "nonsense")
  tab.set_storage_full(true)
  drag(tab, (2, 2), (4, 3))
  tab.set_storage_full(false)
  drag(tab, (0, 6), (6, 0))
  tab.reload()
  expect outline(tab, "vera") == (2, 2, 4, 3) and outline(tab, "nina") == (0, 0, 6, 6)
}

test "a hint rings its clues without giving the outline away, until it's asked to" {
  tab = open_tab("/")
  drag(tab, (0, 0), (4, 4))
  tab.double_click("Hint")
  expect status(tab)
    == "Only one outline suits Vera. Start from her count and the ringed clues. Draw it for me"
  expect is_only_in(tab, ".spotlight.subject", (1, 1))
  expect ringed_clues(tab, 5) == [(0, 0), (3, 2), (2, 3)] and outline(tab, "vera") is none
  tab.click("Draw it for me")
  expect outline(tab, "vera") == (1, 1, 3, 2) and tab.count(css(".spotlight")) == 0
}

test "a hint points out a wrong doll, and goes at the next move" {
  tab = open_tab("/")
  drag(tab, (1, 1), (2, 2))
  tab.press("h")
  expect status(tab) == "Vera's outline isn't the right one. Rub it out"
  tab.click("Rub it out")
  expect outline(tab, "vera") is none and tab.count(css(".spotlight")) == 0
}

test "following a hint rubs out the wrong doll, and leaves the right ones" {
  tab = open_tab("/?puzzle=2")
  player.store(tab, "2", [box(4, 1, 4, 3), box(1, 1, 2, 3), box(5, 5, 5, 5)])
  tab.press("h")
  expect is_only_in(tab, ".spotlight.subject", (5, 5))
  tab.click("Rub it out")
  expect outline(tab, "nina") is none and tab.count(css(".outline")) == 2
}

test "a refusal rings the doll who's in the way, until the next outline is begun" {
  tab = open_tab("/")
  drag(tab, (1, 1), (3, 3))
  drag(tab, (0, 0), (3, 4))
  expect is_only_in(tab, ".spotlight", (1, 1))
  tap(tab, (0, 0))
  expect tab.count(css(".spotlight")) == 0
}

test "a refusal goes when another tab changes the board" {
  tab = open_tab("/")
  drag(tab, (0, 0), (3, 3))
  drag(tab, (1, 1), (4, 2))
  expect status(tab) == "Outlines can't cross, and that one would cross Olga's."
  player.store(tab, "1", [box(0, 0, 4, 4), box(1, 1, 3, 2)])
  expect status(tab) == "Solved! Every doll is in her place." and tab.count(css(".spotlight")) == 0
}

test "the shortcuts work wherever the focus is" {
  tab = open_tab("/?puzzle=2")
  tab.press("h")
  expect tab.is_visible("Draw it for me")
  tab.click("Draw it for me")
  tab.click("How to play")
  tab.press("ctrl+z")
  expect tab.count(css("#board .outline")) == 1
  tab.click("Close")
  tab.press("ctrl+z")
  expect tab.count(css(".outline")) == 0
}

// Lists the cells of the clues that a hint rings, in reading order.
fn ringed_clues(tab: BrowserTab, side: puzzle.Side) -> List<Place> {
  places: List<Place> = puzzle.cells(side).map(cell => (Int(cell.column), Int(cell.row)))
  ringed = places.filter(place => is_ringed(tab, "reason", place))
  expect tab.count(css(".spotlight.reason")) == ringed.size
  ringed
}

test "a hint rings every clue that it needs, even one that first narrows down another doll" {
  tab = open_tab("/?puzzle=2")

  // The 2 is inside Vera only because the 1 shows that Olga can't reach it.
  tab.press("h")
  expect status(tab).starts_with("Only one outline suits Vera.")
  expect ringed_clues(tab, 6) == [(1, 1), (3, 1), (5, 5)]
  player.store(tab, "2", [box(0, 0, 5, 5), box(1, 1, 2, 3)])
  expect status(tab).starts_with("Only one outline suits Olga.")
  expect ringed_clues(tab, 6) == [(3, 1), (4, 3), (4, 4), (5, 5)]
}

test "a hint rings a sleeping doll who's in another's way, but only if she's needed" {
  set_time_limit(120s)
  tab = open_tab("/?puzzle=22")

  // Olga, at the top right, keeps Vera off the rim of the board, and Vera and Lida settle Zoya.
  tab.click("Hint")
  expect status(tab).starts_with("Only one outline suits Zoya.")
  expect ringed_clues(tab, 12) == [(11, 0), (1, 1), (5, 6)]
  tab.click("Draw it for me")
  expect outline(tab, "zoya") == (2, 3, 6, 9)
  tab.visit("/?puzzle=1")
  tab.click("Hint")
  expect status(tab).starts_with("Only one outline suits Olga.")
    and ringed_clues(tab, 5) == [(4, 4)]
}

test "a save that has an outline, a reach and a depth opens with all three" {
  tab = open_tab("/")
  saved = `{"outlines":[{"left":0,"top":0,"right":5,"bottom":5}],"notes":[`
    + `{"cell":{"column":2,"row":3},"mark":{"reach":{"column":1,"row":2}}},`
    + `{"cell":{"column":3,"row":3},"mark":{"depth":1}}]}`
  tab.store(:local, "sketch-2", saved)
  tab.visit("/?puzzle=2")
  expect outline(tab, "nina") == (0, 0, 5, 5) and player.reach_of(tab, "vera") == (1, 2, 2, 3)
  expect player.penciled(tab, (3, 3)) == 1
  expect status(tab) == "1 of 3 dolls drawn. Ink my reaches"
}

test "the notice of a failed save stays dismissed until another puzzle can't be saved" {
  notice = "Your changes couldn't be saved on this device."
  tab = open_tab("/?puzzle=2")
  tab.set_storage_full(true)
  drag(tab, (5, 5), (0, 0))
  expect tab.has_text(css("body"), notice)
  tab.click("Dismiss")
  drag(tab, (4, 1), (4, 3))
  expect outline(tab, "nina") == (0, 0, 5, 5) and outline(tab, "olga") == (4, 1, 4, 3)
  expect not tab.has_text(css("body"), notice)
  tab.click("Skip to the next puzzle")
  drag(tab, (0, 6), (6, 0))
  expect tab.has_text(css("body"), notice)
}
