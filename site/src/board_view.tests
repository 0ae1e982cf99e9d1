// What the board's picture shows.
import test_tabs { css, open_tab }
import ./catalog { PuzzleId }
import ./helpers { answer_to, box }
import ./player { Pointer, drag, drag_and_hold, frame, is_only_in, point, status, tap }

with test_tabs

test "the first lesson shows its clues, and its dolls are asleep" {
  tab = open_tab("/")
  expect tab.texts(css(".face")) == ["1", "0"]
  expect tab.texts(css(".depth")) == ["2", "1", "1"]
  expect tab.texts(player.in_cell(".depth", (3, 2))) == ["2"]
  expect tab.count(css(".face .asleep")) == 2
}

test "a ghostly finger shows the first move, until it's been made" {
  tab = open_tab("/")
  expect tab.count(css(".demo")) == 1
  drag(tab, (1, 1), (2, 2))
  expect tab.count(css(".demo")) == 0
  tab.click("Skip to the next puzzle")
  expect tab.count(css(".demo")) == 0
}

test "the clues show whether they're met" {
  tab = open_tab("/")
  drag(tab, (0, 0), (4, 4))
  expect tab.texts(css(".depth.exact")) == ["1", "1"] and tab.texts(css(".depth.short")) == ["2"]
  expect tab.count(css(".face.olga .waiting")) == 1
  drag(tab, (1, 1), (2, 3))
  expect is_only_in(tab, ".depth.over", (2, 3))
  expect tab.count(css(".face .content")) == 2
  expect status(tab) == "Every doll is drawn, but 2 numbers disagree."
  drag(tab, (0, 0), (0, 4))
  expect status(tab) == "That would share an edge with Vera. Leave a cell between them."
  tap(tab, (0, 0))
  drag(tab, (1, 1), (4, 4))
  tap(tab, (0, 0))
  tap(tab, (0, 0))
  expect status(tab) == "Every doll is drawn, but 1 number and 1 face disagree."
}

test "deep in a large family, the cells are counted in full and the outer dolls are painted first" {
  set_time_limit(120s)
  tab = open_tab("/?puzzle=24")
  player.store(tab, "24", [
    box(7, 6, 9, 8), box(8, 7, 8, 7), box(4, 0, 12, 12), box(6, 5, 10, 9), box(5, 1, 11, 10),
  ])
  expect tab.count(css(".outline.olga + .nina + .lida + .dasha + .katya")) == 1
  player.point(tab, (8, 7))
  expect player.cursor_words(tab) == "Row 8, column 9: Katya's face, 0. Inside 5 dolls."

  // In this one, the 4 is inside Olga, Nina, Mila and Katya.
  tab.visit("/?puzzle=large-5")
  answer = answer_to(PuzzleId.fresh(:large, 5).level().puzzle)
  player.store(tab, "large-5", answer.drawn())
  expect tab.count(css(".depth.exact", text: "4")) == 1
  player.store(tab, "large-5", answer.drawn()[1..])
  expect tab.count(css(".depth.short", text: "4")) == 1
}

test "a doll's bead is on the outside of her far corner" {
  tab = open_tab("/")
  drag(tab, (1, 1), (0, 3))
  expect is_only_in(tab, ".handle", (0, 3))
  expect tab.attribute(css(".handle circle"), "cx") == "-39"
  expect tab.attribute(css(".handle circle"), "cy") == "39"
}

test "an outline shows that it will be refused before it's let go" {
  tab = open_tab("/")
  drag(tab, (0, 0), (3, 3))
  tap(tab, (1, 1))
  point(tab, (4, 2))
  expect frame(tab, ".draft.refused") == (1, 1, 4, 2)
  point(tab, (2, 2))
  expect frame(tab, ".draft.vera") == (1, 1, 2, 2)
}

test "a drag with no face is faint while it's held, but the pencil's shows that it will be refused" {
  tab = open_tab("/?puzzle=2")
  for (look, said) in [
    ("faceless", "A doll needs a face in one of her corners."),
    ("refused", "The pencil is on, and a reach has to start at a sleeping face."),
  ] {
    drag_and_hold(tab, (0, 0), (1, 2))
    expect frame(tab, ".draft.{look}") == (0, 0, 1, 2) and tab.count(css(".draft")) == 1
    Pointer.mouse.up(tab)
    expect status(tab) == said
    tab.click("Pencil")
  }
}
