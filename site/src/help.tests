import test_tabs { css, open_tab }
import ./player

with test_tabs

test "the help's example is solved, and its colors are those that its caption names" {
  tab = open_tab("/")
  tab.click("How to play")
  expect tab.texts(css("dialog .depth.exact")) == ["3", "2", "2", "1", "1", "0"]
  counts = ["olga", "vera", "nina", "zoya"].flat_map(name => tab.texts(css("dialog .face.{name}")))
  expect counts == ["2", "1", "0", "0"]
  expect player.frame(tab, "dialog .outline.zoya .shell") == (2, 2, 2, 3)
  tab.press("escape")
  expect tab.count(css("dialog")) == 0
}

test "the help explains the faces' sum, by the faces that are in its picture" {
  tab = open_tab("/")
  tab.click("How to play")
  expect tab.has_text(css("dialog"), "faces inside her add up to the number of those faces.")
  expect tab.has_text(css("dialog"), "the red doll's 2 and the 1, 0 and 0 inside her make 3")
  expect tab.has_text(css("dialog"), "she has three faces inside her")
  expect tab.texts(css("dialog .face")) == ["2", "1", "0", "0"]
  expect player.frame(tab, "dialog .outline.olga .shell") == (0, 0, 6, 5)
}

test "the help explains the pencil, and lists its key" {
  tab = open_tab("/")
  tab.click("How to play")
  expect tab.has_text(css("dialog"), "A reach says") and tab.has_text(css("dialog"), "A depth says")
  expect tab.has_text(css("dialog dl"), "Pencil")
}

test "the help tells of the link that inks reaches, and lists its key" {
  tab = open_tab("/")
  tab.click("How to play")
  expect tab.has_text(
    css("dialog li", showing: "Ink my reaches"),
    "link under the board, or the I key",
  )
  expect tab.has_text(css("dialog dl"), "Ink my reaches")
}
