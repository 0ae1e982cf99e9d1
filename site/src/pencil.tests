// The pencil, as a player uses it. In puzzle 2, Olga's face is at (4, 1), Vera's at (2, 3), and
// Nina's at (5, 5).
import test_tabs { css, open_tab }
import ./helpers { at, box, depth, reach }
import ./player {
  Pointer, cursor_words, drag, drag_and_hold, frame, is_pencil_on, open_with_pencil, outline,
  penciled, point, press_keys, reach_of, status, tap,
}

with test_tabs

test "the button and P switch the pencil, and it's off whenever a puzzle opens" {
  tab = open_with_pencil("2")
  expect is_pencil_on(tab)
  tab.press("p")
  expect not is_pencil_on(tab)
  tab.key_down("p")
  tab.key_repeat("p")
  tab.key_up("p")
  expect is_pencil_on(tab)
  tab.click("Skip to the next puzzle")
  expect not is_pencil_on(tab)
  tab.press("p")
  tab.back()
  expect not is_pencil_on(tab)
}

test "switching the pencil lets go of what's half drawn, and isn't a move" {
  tab = open_tab("/?puzzle=2")
  tab.click("Hint")
  tap(tab, (2, 3))
  tab.press("p")
  expect tab.count(css(".draft")) == 0
  drag_and_hold(tab, (2, 3), (1, 1))
  expect frame(tab, ".draft .reach.vera") == (1, 1, 2, 3)
  tab.press("p")
  Pointer.mouse.up(tab)
  expect tab.count(css(".draft, .reach, .penciled, .outline")) == 0
  expect tab.is_disabled("Undo") and tab.is_visible("Draw it for me")
}

test "a reach may cross anything, binds no outline, and is hidden while she's drawn" {
  tab = open_with_pencil("2")
  drag(tab, (5, 5), (2, 3))
  drag(tab, (4, 1), (4, 3))
  expect tab.count(css(".face .asleep")) == 3 and tab.count(css(".depth.exact, .outline")) == 0
  expect tab.is_visible("Everyone is still asleep.")
  drag(tab, (0, 0), (5, 5))
  expect status(tab) == "The pencil is on, and a reach has to start at a sleeping face."
  expect reach_of(tab, "nina") == (2, 3, 5, 5) and reach_of(tab, "olga") == (4, 1, 4, 3)
  expect tab.count(css(".reach, .penciled")) == 2

  tab.click("Pencil")
  expect tab.count(css(".refusal")) == 0
  drag(tab, (4, 1), (4, 2))
  expect outline(tab, "olga") == (4, 1, 4, 2) and reach_of(tab, "olga") is none
  drag(tab, (2, 3), (1, 1))
  expect outline(tab, "vera") == (1, 1, 2, 3) and reach_of(tab, "nina") == (2, 3, 5, 5)
  tab.click("Pencil")
  tap(tab, (4, 1))
  expect status(tab) == "Olga is already drawn. Switch the pencil off to change her."
  expect outline(tab, "olga") == (4, 1, 4, 2)
  tab.click("Pencil")
  tap(tab, (4, 1))
  expect outline(tab, "olga") is none and reach_of(tab, "olga") == (4, 1, 4, 3)
}

test "a drag replaces a reach, a tap rubs it out, and ending on her own face changes nothing" {
  tab = open_with_pencil("2")
  tap(tab, (2, 3))
  expect status(tab) == "Now pick a cell that Vera reaches."
  tap(tab, (2, 3))
  expect tab.count(css(".reach, .outline")) == 0 and tab.is_disabled("Undo")
  drag(tab, (2, 3), (0, 0))
  drag(tab, (2, 3), (4, 4))
  drag_and_hold(tab, (2, 3), (1, 1))
  point(tab, (2, 3))
  Pointer.mouse.up(tab)
  expect reach_of(tab, "vera") == (2, 3, 4, 4)
  tap(tab, (2, 3))
  expect tab.count(css(".reach")) == 0
}

test "the pencil can't resize a doll, but a reach can end on her face" {
  tab = open_with_pencil("2")
  player.store(tab, "2", [box(4, 1, 4, 2)])
  for start in [(4, 2), (4, 1)] {
    drag(tab, start, (4, 3))
    expect tab.count(css(".refusal")) == 1 and tab.count(css(".reach")) == 0
  }

  tap(tab, (5, 5))
  tap(tab, (4, 1))
  expect reach_of(tab, "nina") == (4, 1, 5, 5) and outline(tab, "olga") == (4, 1, 4, 2)
}

test "taps count a depth up and then rub it out, except on a clue or at the end of a reach" {
  tab = open_with_pencil("2")
  tap(tab, (3, 1))
  expect tab.count(css(".penciled, .draft, .refusal")) == 0 and tab.is_disabled("Undo")
  for wanted in [some(0), 1, 2, 3, none] {
    tap(tab, (3, 3))
    expect penciled(tab, (3, 3)) == wanted
  }

  tap(tab, (2, 3))
  tap(tab, (1, 2))
  expect reach_of(tab, "vera") == (1, 2, 2, 3) and tab.count(css(".penciled")) == 0
}

test "marks solve nothing, and share Undo and Start over with the outlines" {
  tab = open_with_pencil("1")
  drag(tab, (0, 0), (4, 4))
  drag(tab, (1, 1), (3, 2))
  expect tab.count(css("#status.solved")) == 0 and tab.count(css(".face .asleep")) == 2
  tab.click("Pencil")
  drag(tab, (0, 0), (4, 4))
  tab.click("Start over")
  expect tab.count(css(".outline, .reach")) == 0
  tab.click("Undo")
  expect outline(tab, "olga") == (0, 0, 4, 4) and reach_of(tab, "vera") == (1, 1, 3, 2)
  expect reach_of(tab, "olga") is none
  tab.click("Undo")
  expect tab.count(css(".outline")) == 0 and tab.count(css(".reach")) == 2
  tab.click("Undo")
  tab.click("Pencil")
  tab.reload()
  expect reach_of(tab, "olga") == (0, 0, 4, 4)
    and tab.count(css(".reach")) == 1
    and not is_pencil_on(tab)
}

test "a solved board hides its marks and ignores the pencil, until Undo" {
  tab = open_with_pencil("1")
  player.store(tab, "1", [box(0, 0, 4, 4)], marks: [depth(at(2, 2), 2)])
  tab.click("Hint")
  tab.click("Draw it for me")
  tap(tab, (2, 2))
  drag(tab, (2, 0), (3, 3))
  tab.press("p")
  expect tab.count(css(".penciled, .refusal")) == 0 and not tab.is_visible("Pencil")
  tab.press("ctrl+z")
  expect penciled(tab, (2, 2)) == 2 and outline(tab, "vera") is none and is_pencil_on(tab)
}

test "a digit in range pencils a depth, and Delete rubs out just the cursor's mark" {
  tab = open_with_pencil("2")
  tab.focus(css("#board"))
  press_keys(tab, "right right down down down space up left space right 2")
  cell = "Row 3, column 3: empty. Inside 0 dolls."
  expect penciled(tab, (2, 2)) == 2
    and cursor_words(tab) == "{cell} Penciled depth 2. In Vera's reach."
  press_keys(tab, "4 ctrl+1 p 3 p")
  expect penciled(tab, (2, 2)) == 2
  press_keys(tab, "delete delete")
  expect penciled(tab, (2, 2)) is none and cursor_words(tab) == "{cell} In Vera's reach."
  press_keys(tab, "down 1")
  expect reach_of(tab, "vera") == (1, 2, 2, 3) and tab.count(css(".penciled")) == 0
  press_keys(tab, "delete down space space")
  expect reach_of(tab, "vera") is none and penciled(tab, (2, 4)) == 1
}

test "with the pencil on, Delete spares an outline and the reach that it hides" {
  tab = open_with_pencil("1")
  player.store(tab, "1", [box(0, 0, 4, 4)], marks: [reach(at(0, 0), at(2, 2))])
  tab.focus(css("#board"))
  press_keys(tab, "right delete left delete")
  expect outline(tab, "olga") == (0, 0, 4, 4) and status(tab).starts_with("Olga is already drawn.")
  press_keys(tab, "p delete")
  expect reach_of(tab, "olga") == (0, 0, 2, 2)
}

test "a screen reader hears whether the pencil is on, and only of the marks that show" {
  tab = open_tab("/?puzzle=2")
  expect not tab.name_of(css("#board")).contains("pencil")
  tab.focus(css("#board"))
  press_keys(tab, "p")
  expect tab.name_of(css("#board")).starts_with("The board, with the pencil on.")
  marks = [at(5, 5), at(2, 3), at(4, 1)].map(face => reach(face, at(0, 0))) + [depth(at(0, 0), 0)]
  player.store(tab, "2", [box(1, 1, 2, 3)], marks: marks)
  expect cursor_words(tab).ends_with("0 dolls. Penciled depth 0. In Olga's reach. In Nina's reach.")
  press_keys(tab, "down down")
  expect cursor_words(tab).ends_with("0 dolls. In Nina's reach.")
  press_keys(tab, "up up")
  player.store(tab, "2", [box(1, 1, 2, 3), box(4, 1, 4, 3), box(0, 0, 5, 5)], marks: marks)
  expect cursor_words(tab) == "Row 1, column 1: empty. Inside 1 doll."
}
