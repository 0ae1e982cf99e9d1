// What a screen reader is told of the rings.
import test_tabs { BrowserTab, css, open_tab }
import ./player { Place, point, status }

with test_tabs

// A screen reader is given all of the status, of which only the message is on the screen.
fn announced(tab: BrowserTab) -> Text { tab.texts(css(".play [role=status]")).join("") }

fn read_at(tab: BrowserTab, place: Place) -> Text {
  point(tab, place)
  tab.texts(css("#cursor-words")).join("")
}

test "a screen reader is told which clue a hint rings, and its cell is read as ringed" {
  tab = open_tab("/?puzzle=3")
  tab.press("h")
  expect announced(tab).starts_with("Only one outline suits Nina.")
  expect announced(tab).ends_with("The ringed clue is Olga's face in row 2, column 6.")
  expect read_at(tab, (5, 1)) == "Row 2, column 6: Olga's face, 1. Ringed. Inside 0 dolls."
  expect read_at(tab, (4, 3)) == "Row 4, column 5: number 3. Inside 0 dolls."
  tab.click("Draw it for me")
  expect read_at(tab, (5, 1)) == "Row 2, column 6: Olga's face, 1. Inside 1 doll."
  expect read_at(tab, (0, 6)) == "Row 7, column 1: Nina's face, 1. Inside 1 doll."
  expect announced(tab) == status(tab)
}

test "several clues are told in reading order, and the message doesn't show them" {
  tab = open_tab("/?puzzle=2")
  tab.press("h")
  message = "Only one outline suits Vera. Start from her count and the ringed clues. Draw it for me"
  clues = "the 2 in row 2, column 2; the 1 in row 2, column 4; and Nina's face in row 6, column 6"
  expect announced(tab) == "{message} The ringed clues are {clues}."
  expect status(tab) == message
  expect tab.has_text(css(".play [role=status] .sr-only"), clues)
}
