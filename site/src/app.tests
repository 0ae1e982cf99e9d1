import test_tabs { css, open_tab }

with test_tabs

test "the first lesson shows its clues, and its dolls are asleep" {
  tab = open_tab("/")
  expect tab.texts(css(".face")) == ["1", "0"]
  expect tab.texts(css(".depth")) == ["2", "1", "1"]
  expect tab.attribute(css(".depth", text: "2"), "transform") == "translate(350 250)"
  expect tab.count(css(".face .asleep")) == 2
}

test "the sound stays off once it's been turned off" {
  tab = open_tab("/")
  expect tab.attribute("Sound", "aria-pressed") == "true"
  tab.click("Sound")
  tab.reload()
  expect tab.attribute("Sound", "aria-pressed") == "false"
}
