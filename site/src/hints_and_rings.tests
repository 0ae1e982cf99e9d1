// Hints as a player asks for them, what's ringed on the board, and what a screen reader is told of
// that. hints.tests checks how hints are chosen, without the page.
import test_tabs { BrowserTab, css, open_tab }
import ./catalog
import ./dolls
import ./helpers { at, box, depth }
import ./player {
  Place, cursor_words, drag, is_only_in, is_pencil_on, is_ringed, outline, penciled, point,
  reach_of, status, tap,
}
import ./puzzle { Puzzle }

with test_tabs

// Lists the cells of the clues that a hint rings, in reading order.
fn ringed_clues(tab: BrowserTab, side: puzzle.Side) -> List<Place> {
  places: List<Place> = puzzle.cells(side).map(cell => (Int(cell.column), Int(cell.row)))
  ringed = places.filter(place => is_ringed(tab, "reason", place))
  expect tab.count(css(".spotlight.reason")) == ringed.size
  ringed
}

test "a hint rings its clues without giving the outline away, until it's asked to" {
  tab = open_tab("/")
  drag(tab, (0, 0), (4, 4))
  tab.double_click("Hint")
  expect status(tab)
    == "Only one outline suits Vera. Start from her count and the ringed clues. Draw it for me"
  expect is_only_in(tab, ".spotlight.subject", (1, 1))
  expect ringed_clues(tab, 5) == [(0, 0), (3, 2), (2, 3)] and outline(tab, "vera") is none
  tab.click("Draw it for me")
  expect outline(tab, "vera") == (1, 1, 3, 2) and tab.count(css(".spotlight")) == 0
}

test "a hint rings every clue that it needs, even one that first narrows down another doll" {
  tab = open_tab("/?puzzle=2")

  // The 2 is inside Vera only because the 1 shows that Olga can't reach it.
  tab.press("h")
  expect status(tab).starts_with("Only one outline suits Vera.")
  expect ringed_clues(tab, 6) == [(1, 1), (3, 1), (5, 5)]
  player.store(tab, "2", [box(0, 0, 5, 5), box(1, 1, 2, 3)])
  expect status(tab).starts_with("Only one outline suits Olga.")
  expect ringed_clues(tab, 6) == [(3, 1), (4, 3), (4, 4), (5, 5)]
}

test "a hint rings a sleeping doll who's in another's way, but only if she's needed" {
  set_time_limit(120s)
  tab = open_tab("/?puzzle=22")

  // Olga, at the top right, keeps Vera off the rim of the board, and Vera and Lida settle Zoya.
  tab.click("Hint")
  expect status(tab).starts_with("Only one outline suits Zoya.")
  expect ringed_clues(tab, 12) == [(11, 0), (1, 1), (5, 6)]
  tab.click("Draw it for me")
  expect outline(tab, "zoya") == (2, 3, 6, 9)
  tab.visit("/?puzzle=1")
  tab.click("Hint")
  expect status(tab).starts_with("Only one outline suits Olga.")
    and ringed_clues(tab, 5) == [(4, 4)]
}

test "a hint points out a wrong doll, and goes at the next move" {
  tab = open_tab("/")
  drag(tab, (1, 1), (2, 2))
  tab.press("h")
  expect status(tab) == "Vera's outline isn't the right one. Rub it out"
  tab.click("Rub it out")
  expect outline(tab, "vera") is none and tab.count(css(".spotlight")) == 0
}

test "following a hint rubs out the wrong doll, and leaves the right ones" {
  tab = open_tab("/?puzzle=2")
  player.store(tab, "2", [box(4, 1, 4, 3), box(1, 1, 2, 3), box(5, 5, 5, 5)])
  tab.press("h")
  expect is_only_in(tab, ".spotlight.subject", (5, 5))
  tab.click("Rub it out")
  expect outline(tab, "nina") is none and tab.count(css(".outline")) == 2
}

test "hints rub out a wrong outline, then a reach, then depths, and only then ask for a doll" {
  tab = open_tab("/?puzzle=2")
  drag(tab, (4, 1), (4, 2))
  tab.click("Pencil")
  drag(tab, (5, 5), (1, 1))
  drag(tab, (2, 3), (3, 4))
  for place in [(2, 2), (2, 2), (0, 0), (0, 0), (5, 1)] { tap(tab, place) }
  for done, (place, said) in [
    ((4, 1), "Olga's outline isn't the right one."),
    ((2, 3), "Vera doesn't cover all of her penciled reach."),
    ((5, 1), "The penciled 0 in row 2, column 6 isn't right."),
    ((2, 2), "The penciled 1 in row 3, column 3 isn't right."),
  ] {
    tab.click("Hint")
    expect status(tab) == "{said} Rub it out"
    expect is_ringed(tab, "subject", place) and tab.count(css(".spotlight")) == 1
    tab.click("Rub it out")
    expect tab.count(css(".outline, .reach, .penciled")) == 5 - done
  }

  tab.click("Hint")
  expect status(tab).starts_with("Only one outline suits Vera.") and tab.count(css(".reason")) == 3
  expect [(1, 1), (3, 1), (5, 5)].all(place => is_ringed(tab, "reason", place))
  tab.click("Draw it for me")
  expect outline(tab, "vera") == (1, 1, 2, 3) and is_pencil_on(tab)
  expect reach_of(tab, "nina") == (1, 1, 5, 5) and penciled(tab, (0, 0)) == 1
}

test "Rub it out works with the pencil off, and spares a mark that another tab has put right" {
  tab = open_tab("/?puzzle=2")
  player.store(tab, "2", [], marks: [depth(at(0, 0), 0), depth(at(1, 0), 0)])
  tab.click("Hint")
  player.store(tab, "2", [], marks: [depth(at(0, 0), 1), depth(at(1, 0), 0)], is_heard: false)
  tab.click("Rub it out")
  expect tab.count(css(".penciled")) == 2 and is_ringed(tab, "subject", (1, 0))
  tab.click("Rub it out")
  expect penciled(tab, (0, 0)) == 1 and penciled(tab, (1, 0)) is none
}

test "a refusal rings the doll who's in the way, until the next outline is begun" {
  tab = open_tab("/")
  drag(tab, (1, 1), (3, 3))
  drag(tab, (0, 0), (3, 4))
  expect is_only_in(tab, ".spotlight", (1, 1))
  tap(tab, (0, 0))
  expect tab.count(css(".spotlight")) == 0
}

// A screen reader is given all of the status, of which only the message is on the screen.
fn announced(tab: BrowserTab) -> Text { tab.texts(css(".play [role=status]")).join("") }

test "a screen reader is told which clue a hint rings, and its cell is read as ringed" {
  tab = open_tab("/?puzzle=3")
  tab.press("h")
  expect announced(tab).starts_with("Only one outline suits Nina.")
  expect announced(tab).ends_with("The ringed clue is Olga's face in row 2, column 6.")
  point(tab, (5, 1))
  expect cursor_words(tab) == "Row 2, column 6: Olga's face, 1. Ringed. Inside 0 dolls."
  point(tab, (4, 3))
  expect cursor_words(tab) == "Row 4, column 5: number 3. Inside 0 dolls."
  tab.click("Draw it for me")
  point(tab, (5, 1))
  expect cursor_words(tab) == "Row 2, column 6: Olga's face, 1. Inside 1 doll."
  point(tab, (0, 6))
  expect cursor_words(tab) == "Row 7, column 1: Nina's face, 1. Inside 1 doll."
  expect announced(tab) == status(tab)
}

test "a screen reader is told several ringed clues in reading order, out of sight" {
  tab = open_tab("/?puzzle=2")
  tab.press("h")
  message = "Only one outline suits Vera. Start from her count and the ringed clues. Draw it for me"
  clues = "the 2 in row 2, column 2; the 1 in row 2, column 4; and Nina's face in row 6, column 6"
  expect announced(tab) == "{message} The ringed clues are {clues}."
  expect status(tab) == message
  expect tab.has_text(css(".play [role=status] .sr-only"), clues)
}

// Compares what's read out with the rings in the picture. Only the dashed ones are a hint's clues.
fn expect_rings_are_told(tab: BrowserTab, clues: Puzzle) {
  var names = clues.numbers.map(it => (it.cell, "the {it.depth}"))
  for doll, face in clues.faces { names.push((face.cell, "{dolls.name(doll)}'s face")) }
  said = announced(tab).strip_prefix(status(tab)) else panic("the message comes first")
  var told = 0
  for (cell, name) in names {
    is_told = said.contains("{name} in row {cell.row + 1}, column {cell.column + 1}.")
      or said.contains("{name} in row {cell.row + 1}, column {cell.column + 1};")
    expect is_told == is_ringed(tab, "reason", (cell.column, cell.row))
    told += Int(is_told)
  }

  expect told == tab.count(css(".spotlight.reason"))
    and told == said.words().list().count(it => it == "row")
}

fn expect_rings_are_read(tab: BrowserTab, places: [Place]) {
  for place in places {
    has_ring = tab.count(player.in_cell(".spotlight", place)) > 0
    point(tab, place)
    expect cursor_words(tab).contains("Ringed.") == has_ring
  }
}

test "at every hint of a game, a screen reader is told of exactly the clues that are ringed" {
  set_time_limit(120s)
  number = each(1, 2, 3, 4, 9, 16, 22, 24)
  clues = catalog.shelf[number - 1].puzzle
  tab = open_tab("/?puzzle={number}")
  tab.click("Sound")  // With no sound to make, the page can run in the simulated browser.
  for _ in clues.faces {
    tab.press("h")
    expect_rings_are_told(tab, clues)
    tab.click("Draw it for me")
    expect announced(tab) == status(tab)
  }
}

test "a cell is read as ringed for just as long as it has a ring, whatever that's for" {
  set_time_limit(120s)
  tab = open_tab("/?puzzle=2")
  places: List<Place> = [(1, 1), (3, 1), (4, 1), (2, 3), (4, 3), (4, 4), (5, 5), (0, 0)]
  for step, rings in [4, 4, 0, 1, 1, 1, 0] {
    match step {
      0 => tab.press("h")
      1 => tap(tab, (2, 3))           // A hint's rings stay while a corner is picked.
      2 => drag(tab, (0, 2), (0, 3))  // A refusal hides them.
      3 => player.store(tab, "2", [box(4, 1, 4, 2)])
      4 => player.store(tab, "2", [], marks: [depth(at(0, 0), 0)])
      5 => {
        drag(tab, (4, 1), (4, 3))
        drag(tab, (2, 3), (3, 2))
      }
      else => tab.click("Undo")
    }

    expect tab.count(css(".spotlight")) == rings
    expect_rings_are_read(tab, places)
    expect_rings_are_told(tab, catalog.shelf[1].puzzle)
  }
}

test "a hint that needs no clue rings only her face, and tells a screen reader of none" {
  tab = open_tab("/?puzzle=6")
  tab.press("h")
  expect status(tab) == "Only one outline suits Olga. The faces alone will show it. Draw it for me"
  expect is_ringed(tab, "subject", (0, 0)) and tab.count(css(".spotlight")) == 1
  expect announced(tab) == status(tab)
  point(tab, (0, 0))
  expect cursor_words(tab) == "Row 1, column 1: Olga's face, 2. Ringed. Inside 0 dolls."
}
