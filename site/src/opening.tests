import test_tabs { BrowserTab, css, open_tab, wait }
import ./catalog
import ./helpers { answer_to }
import ./player { drag, status }

with test_tabs

// In this puzzle Nina holds Olga, who holds Vera.
fn solve_grandmother() -> BrowserTab {
  tab = open_tab("/?puzzle=3")
  drag(tab, (2, 2), (4, 3))
  drag(tab, (0, 6), (6, 0))
  drag(tab, (5, 1), (1, 4))
  tab
}

fn shut_lids(tab: BrowserTab) -> List<Text> {
  names: List<Text> = ["nina", "olga", "vera"]
  names.filter(name => tab.count(css(".lid.{name}:not(.lifted)")) == 1)
}

fn out_in_the_tree(tab: BrowserTab) -> List<Text> {
  tab.texts(css(".member:not(.tucked) .caption"))
}

test "solving shuts the dolls, and opens them from the outside in" {
  tab = solve_grandmother()
  wait(1500ms)
  expect shut_lids(tab) == ["nina", "olga", "vera"] and out_in_the_tree(tab) == ["Nina"]
  expect tab.count(css(".lid.vera + .lid.olga + .lid.nina")) == 1  // The outermost is on top.
  wait(1100ms)
  expect status(tab) == "Nina opens, and out comes Olga."
  expect shut_lids(tab) == ["olga", "vera"] and out_in_the_tree(tab) == ["Olga", "Nina"]
  wait(1100ms)
  expect status(tab) == "Olga opens, and out comes Vera."
  expect shut_lids(tab) == ["vera"] and out_in_the_tree(tab) == ["Olga", "Vera", "Nina"]
  wait(700ms)
  expect status(tab) == "Vera opens, and there's nobody inside."
  wait(1s)
  expect status(tab) == "Solved! Every doll is in her place." and tab.count(css(".lid")) == 0
}

test "starting over in the middle stops the opening" {
  tab = solve_grandmother()
  wait(2500ms)
  tab.click("Start over")
  expect tab.count(css(".lid, .tucked")) == 0
  wait(5s)
  expect tab.count(css(".lid, .tucked")) == 0 and status(tab).starts_with("A face counts")
}

test "a solved puzzle opens again when it's asked to, and leads to the next" {
  tab = solve_grandmother()
  tab.reload()
  wait(1500ms)
  expect shut_lids(tab).is_empty()
  tab.double_click("Open again")
  wait(1500ms)
  expect shut_lids(tab) == ["nina", "olga", "vera"]
  tab.click("Next puzzle")
  expect tab.is_visible("4. The neighbors") and tab.count(css(".lid")) == 0
}

// Lists each change in who has just opened and who's shut, over the next six seconds.
fn watch(tab: BrowserTab) -> List<Text> {
  var steps = List<Text>()
  for _ in 0..30 {
    step = "{status(tab).cut(' ').0} {shut_lids(tab).join(" ")}".trim()
    if steps.last() != step { steps.push(step) }
    wait(200ms)
  }

  steps
}

test "whenever Open again is pressed, the dolls all close, and then each opens once" {
  set_time_limit(120s)
  tab = open_tab("/?puzzle=2")
  drag(tab, (5, 5), (0, 0))
  drag(tab, (4, 1), (4, 3))
  drag(tab, (2, 3), (1, 1))

  // These are before they close, while they're shut, as each opens, and after the end.
  (delay, saying) = each(
    (300ms, "Solved!"),
    (1s, "Solved!"),
    (2s, "Nina"),
    (3200ms, "Vera"),
    (3700ms, "Olga"),
    (5s, "Solved!"),
  )
  wait(delay)
  expect status(tab).starts_with(saying)
  tab.click("Open again")
  expect watch(tab)
    == ["Solved!", "Solved! nina olga vera", "Nina olga vera", "Vera olga", "Olga", "Solved!"]
}

test "Undo in the middle stops the opening, and Redo begins it again" {
  tab = solve_grandmother()
  wait(2500ms)
  tab.press("ctrl+z")
  expect tab.count(css(".lid, .tucked")) == 0 and player.outline(tab, "olga") is none
  tab.press("ctrl+shift+z")
  wait(1500ms)
  expect shut_lids(tab) == ["nina", "olga", "vera"]
}

test "in a large family, each doll opens once, and stays hidden until her mother has" {
  set_time_limit(120s)
  tab = open_tab("/?puzzle=24")
  answer = answer_to(catalog.shelf[23].puzzle)
  player.store(tab, "24", answer.drawn())
  tab.click("Open again")
  wait(700ms)
  var steps = List<Text>()
  for _ in 0..50 {
    step =
      "{status(tab).cut(' ').0} {tab.count(css(".lid.lifted"))}: {out_in_the_tree(tab).join(" ")}"
    if steps.last() != step { steps.push(step) }
    wait(250ms)
  }

  everyone = "Olga Vera Nina Zoya Mila Anya Lida Raya Dasha Katya Sonya"
  expect steps == [
    "Solved! 0: Olga Vera",
    "Olga 1: Olga Vera Nina",
    "Nina 2: Olga Vera Nina Mila Anya Lida",
    "Vera 3: Olga Vera Nina Zoya Mila Anya Lida Raya Sonya",
    "Lida 4: Olga Vera Nina Zoya Mila Anya Lida Raya Dasha Sonya",
    "Dasha 5: {everyone}",
    "Anya 6: {everyone}",
    "Zoya 7: {everyone}",
    "Mila 8: {everyone}",
    "Raya 9: {everyone}",
    "Sonya 10: {everyone}",
    "Katya 11: {everyone}",
    "Solved! 0: {everyone}",
  ]
}
