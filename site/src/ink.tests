// Inking, as a player does it. In puzzle 2, Olga's face is at (4, 1), Vera's at (2, 3), and Nina's
// at (5, 5).
import test_tabs { css, open_tab, wait }
import ./catalog
import ./helpers { answer_to, at, box, depth, reach }
import ./player {
  drag, is_pencil_on, is_ringed, open_with_pencil, outline, penciled, reach_of, status, tap,
  tree_label,
}
import ./puzzle

with test_tabs

const link = "Ink my reaches"

test "Ink my reaches takes the place of a tip while a reach is showing, and inks it" {
  tab = open_with_pencil("1")
  tip = status(tab)
  expect tip.starts_with("Drag from a face")
  drag(tab, (0, 0), (4, 4))
  expect status(tab) == "0 of 2 dolls drawn. {link}"
  tab.click(link)
  expect outline(tab, "olga") == (0, 0, 4, 4) and tab.count(css(".face.vera .asleep")) == 1
  expect is_pencil_on(tab) and tab.count(css(".reach")) == 0 and status(tab) == tip

  // The link had the focus, and has gone.
  tab.press("ctrl+z")
  expect status(tab) == "0 of 2 dolls drawn. {link}"
}

test "I inks every reach in one move, which can solve the puzzle" {
  tab = open_with_pencil("2")
  drag(tab, (4, 1), (4, 3))
  drag(tab, (2, 3), (1, 1))
  drag(tab, (5, 5), (0, 0))
  tab.press("i")
  expect status(tab) == "Solved! Every doll is in her place."
  wait(2500ms)
  expect status(tab) == "Nina opens, and out come Olga and Vera."
  tab.click("Puzzles")
  expect tab.count(css(".tile.solved")) == 1
  tab.click("Close")
  tab.press("ctrl+z")
  expect ["olga", "vera", "nina"].map(name => reach_of(tab, name))
    == [some((4, 1, 4, 3)), (1, 1, 2, 3), (0, 0, 5, 5)]
  expect tab.count(css(".outline")) == 0 and status(tab) == "0 of 3 dolls drawn. {link}"
  tab.press("ctrl+shift+z")
  expect status(tab) == "Solved! Every doll is in her place."
}

test "inking works with the pencil off, keeps the marks, and is saved like any move" {
  tab = open_tab("/?puzzle=small-7")
  second = open_tab("/?puzzle=small-7")
  drag(tab, (0, 0), (6, 6))
  tab.click("Pencil")
  drag(tab, (3, 1), (5, 5))
  drag(tab, (4, 3), (4, 4))
  for _ in 0..3 { tap(tab, (5, 2)) }
  tab.click("Pencil")
  tab.click(link)
  for each_tab in [tab, second] {
    expect status(each_tab) == "3 of 5 dolls drawn." and not is_pencil_on(each_tab)
    expect tree_label(each_tab, "olga") == "Olga holds Nina."
    expect tree_label(each_tab, "nina") == "Nina holds Zoya."
    expect outline(each_tab, "nina") == (3, 1, 5, 5) and outline(each_tab, "zoya") == (4, 3, 4, 4)
    expect penciled(each_tab, (5, 2)) == 2
  }

  second.click("Puzzles")
  expect second.has_text(css(".unfinished"), "3 of 5 dolls drawn")
  tab.reload()
  tap(tab, (4, 3))
  expect outline(tab, "zoya") is none and reach_of(tab, "zoya") == (4, 3, 4, 4)
  expect status(tab) == "2 of 5 dolls drawn. {link}"
}

test "a reach is inked as it is, though the answer has her larger" {
  tab = open_with_pencil("2")
  drag(tab, (4, 1), (4, 2))
  tab.press("i")
  expect outline(tab, "olga") == (4, 1, 4, 2)
  tab.click("Hint")
  expect status(tab) == "Olga's outline isn't the right one. Rub it out"
  tab.click("Rub it out")
  expect reach_of(tab, "olga") == (4, 1, 4, 2) and status(tab) == "0 of 3 dolls drawn. {link}"
}

test "a hidden reach isn't inked, and I isn't a move then" {
  tab = open_with_pencil("2")
  drag(tab, (2, 3), (1, 2))
  tab.click("Pencil")
  drag(tab, (2, 3), (1, 1))
  tab.click("Pencil")
  tap(tab, (0, 0))
  before = (tab.screen(), tab.stored(:local, "sketch-2"))
  expect not tab.is_visible(link) and penciled(tab, (0, 0)) == 0
  tab.press("i")
  expect (tab.screen(), tab.stored(:local, "sketch-2")) == before
  tab.click("Undo")
  expect penciled(tab, (0, 0)) is none and outline(tab, "vera") == (1, 1, 2, 3)
}

test "with no reach showing, I spares a hint, a refusal and what's half drawn" {
  tab = open_tab("/?puzzle=2")
  tab.click("Hint")
  tab.press("i")
  expect tab.is_visible("Draw it for me")
  drag(tab, (0, 0), (1, 1))
  tab.press("i")
  expect status(tab) == "A doll needs a face in one of her corners."
  tap(tab, (2, 3))
  tab.press("i")
  tap(tab, (1, 1))
  expect outline(tab, "vera") == (1, 1, 2, 3)
}

test "a hint comes before Ink my reaches, and I drops it and lets go of what's half drawn" {
  tab = open_with_pencil("2")
  drag(tab, (5, 5), (0, 0))
  tab.click("Hint")
  expect status(tab).starts_with("Only one outline suits Vera.")
  expect tab.texts(css("#status button")) == ["Draw it for me"]
  tap(tab, (4, 1))
  expect status(tab) == "Now pick a cell that Olga reaches."
  tab.press("i")
  expect outline(tab, "nina") == (0, 0, 5, 5) and tab.count(css(".reach, .draft, .spotlight")) == 0
  expect status(tab).starts_with("A face can be in any corner")
}

test "a refusal and a wrong address come before Ink my reaches, and I still inks" {
  tab = open_with_pencil("2")
  drag(tab, (5, 5), (0, 0))
  drag(tab, (0, 0), (1, 1))
  expect status(tab) == "The pencil is on, and a reach has to start at a sleeping face."
  tab.visit("/?puzzle=nonsense")
  expect status(tab) == "The address given names no puzzle, so this one has opened instead."
  tab.press("i")
  expect outline(tab, "nina") == (0, 0, 5, 5) and tab.count(css(".wrong-address")) == 0
}

test "a tab that missed another's moves inks the newest board, and Undo gives that back" {
  tab = open_with_pencil("2")
  drag(tab, (4, 1), (4, 2))
  drag(tab, (2, 3), (1, 2))
  marks = [reach(at(4, 1), at(4, 3)), reach(at(2, 3), at(1, 2))]
  player.store(tab, "2", [box(1, 1, 2, 3)], marks: marks, is_heard: false)
  tab.click(link)
  expect outline(tab, "olga") == (4, 1, 4, 3) and outline(tab, "vera") == (1, 1, 2, 3)
  tab.click("Undo")
  expect reach_of(tab, "olga") == (4, 1, 4, 3) and outline(tab, "vera") == (1, 1, 2, 3)
  expect tab.is_disabled("Undo")
}

test "a reach that would break a rule is named and ringed, and the others are inked in one move" {
  (end, fault) = each(
    ((5, 2), "would cross Olga's outline"),
    ((3, 2), "would share an edge with Olga"),
    ((5, 5), "has another face in a corner"),
  )
  tab = open_with_pencil("2")
  drag(tab, (2, 3), end)
  drag(tab, (4, 1), (4, 3))
  drag(tab, (5, 5), (0, 5))
  hers = reach_of(tab, "vera")
  tab.click(link)
  expect status(tab) == "One reach wasn't inked. Vera's {fault}."
  expect is_ringed(tab, "subject", (2, 3)) and tab.count(css(".spotlight")) == 1
  expect outline(tab, "olga") == (4, 1, 4, 3) and outline(tab, "nina") == (0, 5, 5, 5)
  expect outline(tab, "vera") is none and reach_of(tab, "vera") == hers
  tab.click("Undo")
  expect tab.count(css(".outline, .spotlight")) == 0 and tab.count(css(".reach")) == 3
  expect status(tab) == "0 of 3 dolls drawn. {link}"
}

test "if no reach can be inked, that's a refusal, which isn't a move" {
  tab = open_tab("/?puzzle=2")
  drag(tab, (5, 5), (1, 1))
  tab.click("Pencil")
  drag(tab, (2, 3), (0, 2))
  drag(tab, (4, 1), (4, 3))
  tap(tab, (0, 0))
  tab.click("Undo")
  saved = tab.stored(:local, "sketch-2")
  tab.press("i")
  expect status(tab) == "2 reaches weren't inked. Olga's would share an edge with Nina."
  expect tab.stored(:local, "sketch-2") == saved and tab.count(css(".reach")) == 2
  tab.click("Redo")
  expect penciled(tab, (0, 0)) == 0 and status(tab) == "1 of 3 dolls drawn. {link}"
}

test "the largest family is inked in one move, under a mark in every cell that takes one" {
  set_time_limit(120s)
  tab = open_tab("/?puzzle=24")
  answer = answer_to(catalog.shelf[23].puzzle)
  reaches = answer.dolls().filter_map(doll => {
    reach(answer.puzzle.faces[doll].cell, try answer.far_corner(doll))
  })

  // Katya is a doll of one cell, which no reach can be.
  marks = reaches + puzzle.cells(13).map(cell => depth(cell, 7))
  player.store(tab, "24", [box(8, 7, 8, 7)], marks: marks)
  before = tab.count(css(".penciled"))
  tab.click(link)
  expect status(tab) == "Solved! Every doll is in her place."
  tab.press("ctrl+z")
  expect tab.count(css(".reach")) == 10 and tab.count(css(".penciled")) == before and before > 100
  expect status(tab) == "1 of 11 dolls drawn. {link}"
}
