import test_tabs { BrowserTab, css, open_tab }
import ./player { drag, tap }

with test_tabs

fn label(tab: BrowserTab, name: Str) -> Text? { tab.attribute(css(".member.{name}"), "aria-label") }

test "the tree follows the board" {
  tab = open_tab("/")
  expect tab.is_visible("Everyone is still asleep.")
  drag(tab, (0, 0), (4, 4))
  expect tab.texts(css(".caption")) == ["Olga 0/1"] and tab.count(css(".vacancy")) == 1
  expect label(tab, "vera") == "Vera isn't drawn yet."
  drag(tab, (1, 1), (2, 2))
  expect tab.texts(css(".caption")) == ["Olga", "Vera"] and tab.count(css(".vacancy")) == 0
  expect label(tab, "olga") == "Olga holds Vera." and tab.count(css(".branch.olga")) == 1
  tap(tab, (0, 0))
  expect label(tab, "vera") == "Vera holds nobody." and tab.count(css(".branch")) == 0
}
