// Two fingers are the browser's. A test's zoom ends when the last one lifts, so test/zoom.mjs has
// what a page that stays zoomed does.
import test_tabs { BrowserTab, css }
import ./helpers { box }
import ./player { Place, middle, open_on_phone, outline }

with test_tabs

fn board_width(tab: BrowserTab) -> F64 { tab.bounding_box(css("#board")).width }

test "a pinch on the board zooms the page, and draws and marks nothing" {
  tab = open_on_phone("24")
  player.store(tab, "24", [box(1, 2, 1, 4)])
  if each(false, true) { tab.tap("Pencil") }
  before = board_width(tab)
  tab.finger_down(css("#board"), 150.0, 250.0)
  tab.finger_down(css("#board"), 450.0, 250.0, finger: 2)
  tab.finger_move(css("#board"), 1150.0, 250.0, finger: 2)
  expect board_width(tab) > 1.5 * before
  tab.finger_up()
  tab.finger_up(finger: 2)
  expect outline(tab, "zoya") == (1, 2, 1, 4)
  expect tab.count(css("#board .outline, .reach, .penciled, .draft, .refusal")) == 1
}
