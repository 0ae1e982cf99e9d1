import test_tabs { css, open_tab, wait }
import ./catalog { PuzzleId }
import ./helpers { answer_to, box }
import ./player { drag, status }

with test_tabs

test "the first lesson shows its clues, and its dolls are asleep" {
  tab = open_tab("/")
  expect tab.texts(css(".face")) == ["1", "0"]
  expect tab.texts(css(".depth")) == ["2", "1", "1"]
  expect tab.texts(player.in_cell(".depth", (3, 2))) == ["2"]
  expect tab.count(css(".face .asleep")) == 2
}

test "the sound stays off once it's been turned off" {
  tab = open_tab("/")
  expect tab.attribute("Sound", "aria-pressed") == "true"
  tab.click("Sound")
  tab.reload()
  expect tab.attribute("Sound", "aria-pressed") == "false"
}

test "a ghostly finger shows the first move, until it's been made" {
  tab = open_tab("/")
  expect tab.count(css(".demo")) == 1
  drag(tab, (1, 1), (2, 2))
  expect tab.count(css(".demo")) == 0
  tab.click("Skip to the next puzzle")
  expect tab.count(css(".demo")) == 0
}

test "the help's example is solved, and its colors are those that its caption names" {
  tab = open_tab("/")
  tab.click("How to play")
  expect tab.texts(css("dialog .depth.exact")) == ["3", "2", "2", "1", "1", "0"]
  counts = ["olga", "vera", "nina", "zoya"].flat_map(name => tab.texts(css("dialog .face.{name}")))
  expect counts == ["2", "1", "0", "0"]
  expect player.frame(tab, "dialog .outline.zoya .shell") == (2, 2, 2, 3)
  tab.press("escape")
  expect tab.count(css("dialog")) == 0
}

test "the help explains the faces' sum, by the faces that are in its picture" {
  tab = open_tab("/")
  tab.click("How to play")
  expect tab.has_text(css("dialog"), "faces inside her add up to the number of those faces.")
  expect tab.has_text(css("dialog"), "the red doll's 2 and the 1, 0 and 0 inside her make 3")
  expect tab.has_text(css("dialog"), "she has three faces inside her")
  expect tab.texts(css("dialog .face")) == ["2", "1", "0", "0"]
  expect player.frame(tab, "dialog .outline.olga .shell") == (0, 0, 6, 5)
}

test "the help explains the pencil, and lists its key" {
  tab = open_tab("/")
  tab.click("How to play")
  expect tab.has_text(css("dialog"), "A reach says") and tab.has_text(css("dialog"), "A depth says")
  expect tab.has_text(css("dialog dl"), "Pencil")
}

test "the help tells of the link that inks reaches, and lists its key" {
  tab = open_tab("/")
  tab.click("How to play")
  expect tab.has_text(
    css("dialog li", showing: "Ink my reaches"),
    "link under the board, or the I key",
  )
  expect tab.has_text(css("dialog dl"), "Ink my reaches")
}

test "the largest puzzle can be played to its end" {
  set_time_limit(120s)
  tab = open_tab("/?puzzle=24")
  for drawn in 0..11 {
    expect status(tab) == "{drawn} of 11 dolls drawn."
    tab.click("Hint")
    tab.click("Draw it for me")
  }

  wait(3500ms)
  expect status(tab) == "Nina opens, and out come Mila, Anya and Lida."
  wait(10s)
  expect status(tab) == "Solved! Every doll is in her place."
  tab.click("Next puzzle")
  expect tab.is_visible("A large family")
}

test "deep in a large family, the cells are counted in full and the outer dolls are painted first" {
  set_time_limit(120s)
  tab = open_tab("/?puzzle=24")
  player.store(tab, "24", [
    box(7, 6, 9, 8), box(8, 7, 8, 7), box(4, 0, 12, 12), box(6, 5, 10, 9), box(5, 1, 11, 10),
  ])
  expect tab.count(css(".outline.olga + .nina + .lida + .dasha + .katya")) == 1
  player.point(tab, (8, 7))
  expect player.cursor_words(tab) == "Row 8, column 9: Katya's face, 0. Inside 5 dolls."

  // In this one, the 4 is inside Olga, Nina, Mila and Katya.
  tab.visit("/?puzzle=large-5")
  answer = answer_to(PuzzleId.fresh(:large, 5).level().puzzle)
  player.store(tab, "large-5", answer.drawn())
  expect tab.count(css(".depth.exact", text: "4")) == 1
  player.store(tab, "large-5", answer.drawn()[1..])
  expect tab.count(css(".depth.short", text: "4")) == 1
}

test "the page fits a small phone" {
  tab = open_tab("/?puzzle=23")
  tab.resize(340, 700)
  expect not tab.overflows_horizontally(css("html"))
  for dialog in ["Puzzles", "How to play"] {
    tab.click(dialog)
    expect not tab.overflows_horizontally(css("dialog"))
    tab.click("Close")
  }
}

test "the whole board can be seen at once on a phone that's on its side" {
  tab = open_tab("/?puzzle=24")
  tab.resize(667, 375)
  expect tab.bounding_box(css("#board")).height <= 375.0
}

// A finger on the board can't scroll, so the board has to fit. The layout changes at 760 across.
test "in a window of any shape the board is square, fits, and isn't needlessly small" {
  set_time_limit(120s)
  tab = open_tab("/?puzzle=24")
  for width in [320, 390, 568, 759, 760, 844, 1280] {
    for height in [280, 375, 600, 900] {
      tab.resize(width, height)
      board = tab.bounding_box(css("#board"))
      room = F64(min(width, height))
      expect (board.width - board.height).abs() < 1.0 and 0.45 * room <= board.height <= room
    }
  }
}

test "random clicks and keys never break the page" {
  set_time_limit(120s)
  tab = open_tab("/?puzzle=2")
  tab.run_random_steps(80)
  expect tab.count(css("#board")) == 1
}
