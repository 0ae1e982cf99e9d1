// What's in sight without scrolling, on screens of different shapes.
import test_tabs { BrowserTab, css, open_blank_tab }
import ./player { middle, status }

with test_tabs

data Screen { tab: BrowserTab, width: Int, height: Int }

fn open_screen(width: Int, height: Int, code: Str, has_touch: Bool = true) -> Screen {
  tab = open_blank_tab()
  if has_touch { tab.add_touch_screen() }
  tab.resize(width, height)
  tab.visit("/?puzzle={code}")
  Screen { tab, width, height }
}

fn Screen.shows(self, target: Str) -> Bool {
  @tab.bounding_boxes(target).all(box => {
    0.0 <= box.x <= F64(@width) - box.width and 0.0 <= box.y <= F64(@height) - box.height
  })
}

fn Screen.swipe(self, from: player.Place, to: player.Place) {
  @tab.finger_down(css("#board"), middle(from).0, middle(from).1)
  @tab.finger_move(css("#board"), middle(to).0, middle(to).1)
  @tab.finger_up()
}

test "on a phone that's on its side, the board, the message and the buttons are in sight" {
  phone = open_screen(667, 375, "20")
  for target in [css("#board"), css("#status"), "Undo", "Redo", "Start over", "Hint"] {
    expect phone.shows(target)
  }

  before = phone.tab.bounding_boxes(css("header, #board"))
  phone.swipe((2, 2), (3, 3))
  expect status(phone.tab) == "A doll needs a face in one of her corners."
  expect phone.shows(css(".refusal")) and phone.tab.bounding_boxes(css("header, #board")) == before
}
