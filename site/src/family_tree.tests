import test_tabs { BrowserTab, css, open_tab }
import ./player { drag, tap }

with test_tabs

fn label(tab: BrowserTab, name: Str) -> Text? { tab.attribute(css(".member.{name}"), "aria-label") }

test "the tree follows the board" {
  tab = open_tab("/")
  expect tab.is_visible("Everyone is still asleep.")
  drag(tab, (0, 0), (4, 4))
  expect tab.texts(css(".caption")) == ["Olga 0/1"] and tab.count(css(".vacancy")) == 1
  expect label(tab, "vera") == "Vera isn't drawn yet."
  drag(tab, (1, 1), (2, 2))
  expect tab.texts(css(".caption")) == ["Olga", "Vera"] and tab.count(css(".vacancy")) == 0
  expect label(tab, "olga") == "Olga holds Vera." and tab.count(css(".branch.olga")) == 1
  tap(tab, (0, 0))
  expect label(tab, "vera") == "Vera holds nobody." and tab.count(css(".branch")) == 0
}

fn base(tab: BrowserTab, name: Str) -> F64 {
  caption = tab.bounding_box(css(".member.{name} .caption"))
  caption.y + caption.height
}

// Whether the parent's one branch starts just under her name, and ends just over her child's head.
fn joins(tab: BrowserTab, parent: Str, child: Str) -> Bool {
  branch = tab.bounding_boxes(css(".branch.{parent}"))[0]
  head = tab.bounding_box(css(".member.{child} .figure")).y
  (branch.y - base(tab, parent)).abs() < 10.0 and (branch.y + branch.height - head).abs() < 10.0
}

test "a doll moves to the smallest outline around her, and stands a row below it" {
  // In this puzzle Nina holds Olga, who holds Vera.
  tab = open_tab("/?puzzle=3")
  tab.set_reduced_motion(true)
  drag(tab, (2, 2), (4, 3))
  drag(tab, (0, 6), (6, 0))
  expect label(tab, "nina") == "Nina holds Vera."
  drag(tab, (5, 1), (1, 5))
  expect label(tab, "nina") == "Nina holds Olga." and label(tab, "olga") == "Olga holds Vera."
  expect base(tab, "nina") < base(tab, "olga") < base(tab, "vera")
  expect joins(tab, "nina", "olga") and joins(tab, "olga", "vera")
}

test "a doll with too many children says so, on the board and in the tree" {
  tab = open_tab("/?puzzle=3")
  drag(tab, (0, 6), (6, 0))
  drag(tab, (2, 2), (2, 3))
  drag(tab, (5, 1), (5, 2))
  expect tab.texts(css(".caption")) == ["Olga 0/1", "Vera", "Nina 2/1"]
  expect label(tab, "nina") == "Nina holds Olga, Vera."
  expect tab.texts(css(".face .crowded")) == ["1"] and tab.count(css(".face.nina .crowded")) == 1
  expect player.status(tab) == "Every doll is drawn, but 2 numbers and 2 faces disagree."
}
