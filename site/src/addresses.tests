// Players share addresses, and their outlines are saved under them, so an address has to go on
// opening the same puzzle. If a test here fails, don't update it. Undo the change to the generator,
// the solver or the shelf, or give the new puzzles new codes.
import codec
import sha256
import test_tabs { BrowserTab, css, open_tab }
import time
import ./catalog { PuzzleId, Span }
import ./grid { Cell }
import ./player
import ./puzzle { Puzzle }

fn opened_by(code: Str) -> Puzzle {
  (catalog.from_code(code) else panic("{code} names a puzzle")).level().puzzle
}

// Sums up the sizes and the clues of the puzzles that these codes open.
fn fingerprint(codes: [Text]) -> Text {
  var clues = ""
  for code in codes {
    opened = opened_by(code)
    clues.add("\n{opened.side}")
    for face in opened.faces {
      clues.add(" {face.cell.column},{face.cell.row}:({face.children})")
    }

    for it in opened.numbers { clues.add(" {it.cell.column},{it.cell.row}:{it.depth}") }
  }

  codec.hex(sha256.sha256(clues)[..8])
}

fn numbered(prefix: Str, first: Int, last: Int) -> List<Text> {
  List.filled_by(last - first + 1, index => "{prefix}{first + index}")
}

test "each number opens the shelf's puzzle that it always has" {
  expect fingerprint(numbered("", 1, 24)) == "fa29331e1d09e1f7"
}

test "each seed opens the small family that it always has" {
  expect fingerprint(numbered("small-", 0, 199) + numbered("small-", 999_990, 999_999))
    == "3f996aebe7b24cc0"
}

test "each seed opens the medium family that it always has" {
  set_time_limit(120s)
  expect fingerprint(numbered("medium-", 0, 39)) == "169c71c979d3301f"
}

test "each seed opens the large family that it always has" {
  set_time_limit(120s)
  expect fingerprint(numbered("large-", 0, 19)) == "70209fdbc375da76"
}

test "each day opens the family that it always has" {
  set_time_limit(120s)
  expect fingerprint(numbered("2027-01-", 10, 19) + ["1969-12-31", "2028-02-29", "9999-12-31"])
    == "600086470da55ffd"
}

// The tests above run as native code, and the page runs as JavaScript.
test "the page shows the family that large-5 always has" with test_tabs {
  set_time_limit(120s)
  picture = """
     .   .   .   .   .   .   .   .   .   .   .   .   .
     .   .   .   .   .   .   .  (3)  .  (1)  .   .   .
     .   .   .  (1)  .   .   .   .   .   .  (0)  .   .
     .   .   .   .   .   .   .   .   .   .   3   .   .
     .   .   .   .  (0)  .   .   .   .   .   .   .   .
     .   .   .   .   .   .   .   .   .   .   1   .   .
     .   .   .   .   .   4   .   .   .   .   1   .   .
     .   .   .   .   .   .   .   .   .   .   .   .   .
     .   .   2   .   .   .   .   .   .   .  (0)  .   .
     .   .  (0)  2   2   3  (0)  .   .  (1)  .   .   .
     .   .   .   .   .   .   .   .   .   .   .   .   .
     .   .   .   .   .   .   .   .   .   .   .   .  (3)
     .   .   .   .   .   .   .   .   .   .   .   .   .
    """
  expected = puzzle.parse(picture) else panic("it's a puzzle")
  expect opened_by("large-5") == expected
  tab = open_tab("/?puzzle=large-5")
  expect tab.count(css(".face, .depth")) == expected.faces.size + expected.numbers.size
  for face in expected.faces {
    expect clue_at(tab, ".face", face.cell) == ["{face.children}"]
  }

  for it in expected.numbers { expect clue_at(tab, ".depth", it.cell) == ["{it.depth}"] }
}

fn clue_at(tab: BrowserTab, kind: Str, cell: Cell) -> List<Text> {
  tab.texts(player.in_cell(kind, (cell.column, cell.row)))
}

// So no two puzzles save their outlines under one name.
test "a puzzle's code leads back to it" (span: Span, seed: u32, days: u16) {
  date = time.date(Moment.checked_from_ms(0) else panic("it's a moment")).plus_days(days)
    else panic("it's a date")
  for id in [PuzzleId.on_shelf(Int(days) % 24 + 1), :daily(date), :fresh(span, seed)] {
    expect catalog.from_code(id.code()) == id
  }
}
