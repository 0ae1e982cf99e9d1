// What a screen reader is told of the rings.
import test_tabs { BrowserTab, css, open_tab }
import ./catalog
import ./dolls
import ./helpers { at, box, depth }
import ./player { Place, cursor_words, drag, is_ringed, point, status, tap }
import ./puzzle { Puzzle }

with test_tabs

// A screen reader is given all of the status, of which only the message is on the screen.
fn announced(tab: BrowserTab) -> Text { tab.texts(css(".play [role=status]")).join("") }

test "a screen reader is told which clue a hint rings, and its cell is read as ringed" {
  tab = open_tab("/?puzzle=3")
  tab.press("h")
  expect announced(tab).starts_with("Only one outline suits Nina.")
  expect announced(tab).ends_with("The ringed clue is Olga's face in row 2, column 6.")
  point(tab, (5, 1))
  expect cursor_words(tab) == "Row 2, column 6: Olga's face, 1. Ringed. Inside 0 dolls."
  point(tab, (4, 3))
  expect cursor_words(tab) == "Row 4, column 5: number 3. Inside 0 dolls."
  tab.click("Draw it for me")
  point(tab, (5, 1))
  expect cursor_words(tab) == "Row 2, column 6: Olga's face, 1. Inside 1 doll."
  point(tab, (0, 6))
  expect cursor_words(tab) == "Row 7, column 1: Nina's face, 1. Inside 1 doll."
  expect announced(tab) == status(tab)
}

test "several clues are told in reading order, and the message doesn't show them" {
  tab = open_tab("/?puzzle=2")
  tab.press("h")
  message = "Only one outline suits Vera. Start from her count and the ringed clues. Draw it for me"
  clues = "the 2 in row 2, column 2; the 1 in row 2, column 4; and Nina's face in row 6, column 6"
  expect announced(tab) == "{message} The ringed clues are {clues}."
  expect status(tab) == message
  expect tab.has_text(css(".play [role=status] .sr-only"), clues)
}

// Compares what's read out with the rings in the picture. Only the dashed ones are a hint's clues.
fn expect_rings_are_told(tab: BrowserTab, clues: Puzzle) {
  var names = clues.numbers.map(it => (it.cell, "the {it.depth}"))
  for doll, face in clues.faces { names.push((face.cell, "{dolls.name(doll)}'s face")) }
  said = announced(tab).strip_prefix(status(tab)) else panic("the message comes first")
  var told = 0
  for (cell, name) in names {
    is_told = said.contains("{name} in row {cell.row + 1}, column {cell.column + 1}.")
      or said.contains("{name} in row {cell.row + 1}, column {cell.column + 1};")
    expect is_told == is_ringed(tab, "reason", (cell.column, cell.row))
    told += Int(is_told)
  }

  expect told == tab.count(css(".spotlight.reason"))
    and told == said.words().list().count(it => it == "row")
}

fn expect_rings_are_read(tab: BrowserTab, places: [Place]) {
  for place in places {
    has_ring = tab.count(player.in_cell(".spotlight", place)) > 0
    point(tab, place)
    expect cursor_words(tab).contains("Ringed.") == has_ring
  }
}

test "at every hint of a game, a screen reader is told of exactly the clues that are ringed" {
  set_time_limit(120s)
  number = each(1, 2, 3, 4, 9, 16, 22, 24)
  clues = catalog.shelf[number - 1].puzzle
  tab = open_tab("/?puzzle={number}")
  tab.click("Sound")  // With no sound to make, the page can run in the simulated browser.
  for _ in clues.faces {
    tab.press("h")
    expect_rings_are_told(tab, clues)
    tab.click("Draw it for me")
    expect announced(tab) == status(tab)
  }
}

test "a cell is read as ringed for just as long as it has a ring, whatever that's for" {
  set_time_limit(120s)
  tab = open_tab("/?puzzle=2")
  places: List<Place> = [(1, 1), (3, 1), (4, 1), (2, 3), (4, 3), (4, 4), (5, 5), (0, 0)]
  for step, rings in [4, 4, 0, 1, 1, 1, 0] {
    match step {
      0 => tab.press("h")
      1 => tap(tab, (2, 3))           // A hint's rings stay while a corner is picked.
      2 => drag(tab, (0, 2), (0, 3))  // A refusal hides them.
      3 => player.store(tab, "2", [box(4, 1, 4, 2)])
      4 => player.store(tab, "2", [], marks: [depth(at(0, 0), 0)])
      5 => {
        drag(tab, (4, 1), (4, 3))
        drag(tab, (2, 3), (3, 2))
      }
      else => tab.click("Undo")
    }

    expect tab.count(css(".spotlight")) == rings
    expect_rings_are_read(tab, places)
    expect_rings_are_told(tab, catalog.shelf[1].puzzle)
  }
}

test "a hint that needs no clue rings only her face, and tells a screen reader of none" {
  tab = open_tab("/?puzzle=6")
  tab.press("h")
  expect status(tab) == "Only one outline suits Olga. The faces alone will show it. Draw it for me"
  expect is_ringed(tab, "subject", (0, 0)) and tab.count(css(".spotlight")) == 1
  expect announced(tab) == status(tab)
  point(tab, (0, 0))
  expect cursor_words(tab) == "Row 1, column 1: Olga's face, 2. Ringed. Inside 0 dolls."
}
