// What's in sight without scrolling, on screens of different shapes.
import test_tabs { BrowserTab, css, open_blank_tab }
import ./player { middle, status }

with test_tabs

data Screen { tab: BrowserTab, width: Int, height: Int }

fn open_screen(width: Int, height: Int, code: Str, has_touch: Bool = true) -> Screen {
  tab = open_blank_tab()
  if has_touch { tab.add_touch_screen() }
  tab.resize(width, height)
  tab.visit("/?puzzle={code}")
  Screen { tab, width, height }
}

fn Screen.shows(self, target: Str) -> Bool {
  @tab.bounding_boxes(target).all(box => {
    0.0 <= box.x <= F64(@width) - box.width and 0.0 <= box.y <= F64(@height) - box.height
  })
}

fn Screen.swipe(self, from: player.Place, to: player.Place) {
  @tab.finger_down(css("#board"), middle(from).0, middle(from).1)
  @tab.finger_move(css("#board"), middle(to).0, middle(to).1)
  @tab.finger_up()
}

test "on a phone that's on its side, the board, the message and the buttons are in sight" {
  phone = open_screen(667, 375, "20")
  for target in [css("#board"), css("#status"), "Undo", "Redo", "Start over", "Hint"] {
    expect phone.shows(target)
  }

  before = phone.tab.bounding_boxes(css("header, #board"))
  phone.swipe((2, 2), (3, 3))
  expect status(phone.tab) == "A doll needs a face in one of her corners."
  expect phone.shows(css(".refusal")) and phone.tab.bounding_boxes(css("header, #board")) == before
}

test "an upright phone opens at the top, with a row of buttons and room for two generations" {
  phone = open_screen(390, 740, "22")
  phone.tab.set_reduced_motion(true)
  expect phone.shows("How to play") and phone.shows("Puzzles")
  rows = phone.tab.bounding_boxes(css(".toolbar button")).map(box => box.y)
  expect rows == List.filled(4, rows[0])
  expect phone.tab.bounding_box(css("#board")).width >= 354.0
  phone.swipe((11, 0), (0, 11))
  phone.swipe((1, 1), (7, 10))
  expect phone.tab.texts(css(".caption")) == ["Olga 1/4", "Vera 0/1"]
  expect phone.shows(css(".member.olga, .member.vera")) and phone.shows("Puzzles")
}

// Phones both ways up, tablets and desktop windows, with some on each side of a change of layout.
const sizes: List<(Int, Int)> = [
  (568, 320), (667, 375), (844, 390), (932, 430), (540, 499), (1280, 499),
  (320, 568), (360, 640), (375, 553), (390, 740), (430, 932),
  (540, 500), (759, 600), (744, 1133), (760, 500), (760, 600), (1280, 560), (1280, 800),
]

fn expect_playable(screen: Screen) {
  parts = [css("#board"), css("#status"), css(".toolbar")]
  expect parts.all(part => screen.shows(part))
  expect not screen.tab.overflows_horizontally(css("html"))
  boxes = screen.tab.bounding_boxes(css("header, #title, #board, #status, .toolbar, .portrait"))
  for index, box in boxes { expect not boxes[..index].any(other => other.overlaps(box)) }
}

test "on any screen, the board, the message and the buttons are in sight together" {
  set_time_limit(240s)

  // The second lesson has the longest tip, and a daily family has the longest title.
  screen = open_screen(1280, 800, "1", has_touch: each(true, false))
  for (width, height) in sizes {
    resized = Screen { ..screen, width, height }
    screen.tab.resize(width, height)
    screen.tab.visit("/?puzzle=2")
    expect_playable(resized)
    screen.tab.press("h")
    expect_playable(resized)
    screen.tab.visit("/?puzzle=2027-01-07")
    expect_playable(resized)
  }
}
