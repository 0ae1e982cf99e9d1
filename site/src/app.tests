import test_tabs { css, open_tab, wait }
import ./player { drag, status }

with test_tabs

test "the sound stays off once it's been turned off" {
  tab = open_tab("/")
  expect tab.attribute("Sound", "aria-pressed") == "true"
  tab.click("Sound")
  tab.reload()
  expect tab.attribute("Sound", "aria-pressed") == "false"
}

test "the first lesson is solved as README.md shows" {
  tab = open_tab("/?puzzle=1")
  drag(tab, (0, 0), (4, 4))
  expect tab.texts(css(".depth.exact")) == ["1", "1"] and tab.texts(css(".caption")) == ["Olga 0/1"]
  drag(tab, (1, 1), (3, 2))
  expect status(tab) == "Solved! Every doll is in her place."
  wait(2500ms)
  expect status(tab) == "Olga opens, and out comes Vera."
}

test "the largest puzzle can be played to its end" {
  set_time_limit(120s)
  tab = open_tab("/?puzzle=24")
  for drawn in 0..11 {
    expect status(tab) == "{drawn} of 11 dolls drawn."
    tab.click("Hint")
    tab.click("Draw it for me")
  }

  wait(3500ms)
  expect status(tab) == "Nina opens, and out come Mila, Anya and Lida."
  wait(10s)
  expect status(tab) == "Solved! Every doll is in her place."
  tab.click("Next puzzle")
  expect tab.is_visible("A large family")
}

test "random clicks and keys never break the page" {
  set_time_limit(120s)
  tab = open_tab("/?puzzle=2")
  tab.run_random_steps(80)
  expect tab.count(css("#board")) == 1
}
