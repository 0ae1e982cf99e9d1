// Two fingers are the browser's. A test's zoom ends when the last one lifts, so test/zoom.mjs has
// what a page that stays zoomed does. It has a trackpad too, since a test's wheel has no Ctrl.
import test_tabs { BrowserTab, css, open_tab }
import ./helpers { box }
import ./player { Pixel, Pointer, open_on_phone, outline }

with test_tabs

fn board_width(tab: BrowserTab) -> F64 { tab.bounding_box(css("#board")).width }

test "a pinch on the board zooms the page, and draws and marks nothing" {
  tab = open_on_phone("24")
  player.store(tab, "24", [box(1, 2, 1, 4)])
  if each(false, true) { tab.tap("Pencil") }
  before = board_width(tab)
  Pointer.finger.down(tab, :cell((1, 2)))
  Pointer.finger.down(tab, :cell((4, 2)), finger: 2)
  Pointer.finger.move(tab, :cell((11, 2)), finger: 2)
  expect board_width(tab) > 1.5 * before
  Pointer.finger.up(tab)
  Pointer.finger.up(tab, finger: 2)
  expect outline(tab, "zoya") == (1, 2, 1, 4)
  expect tab.count(css("#board .outline, .reach, .penciled, .draft, .refusal")) == 1
}

test "two fingers zoom the page from anywhere on it, so no zoom can trap a phone" {
  set_time_limit(120s)
  tab = open_on_phone("24")
  var dead_ends = List<(Text, Pixel)>()
  for dialog in ["", "How to play", "Puzzles"] {
    for y in [30.0, 140.0, 400.0, 490.0, 540.0, 680.0] {
      tab.reload()
      if not dialog.is_empty() { tab.click(dialog) }
      before = board_width(tab)
      Pointer.finger.down(tab, :pixel((60.0, y)))
      Pointer.finger.down(tab, :pixel((160.0, y)), finger: 2)
      Pointer.finger.move(tab, :pixel((330.0, y)), finger: 2)
      if board_width(tab) < 1.2 * before { dead_ends.push((dialog, (60.0, y))) }
      tab.cancel_touch()
    }
  }

  expect dead_ends == []
}

// What else the hand does while two fingers are down.
type Fidget = nothing | spreads | third_finger_taps | first_lands_again | second_lands_again

test "from when a second finger lands until the last one lifts, nothing is drawn or left half drawn" {
  set_time_limit(240s)
  tab = open_on_phone("24")
  if each(false, true) { tab.tap("Pencil") }

  // A tap on Vera's face would rub her out or be refused, and one on the empty cell would show too.
  face = (31.0, 143.0)
  empty = (250.0, 350.0)
  message = (100.0, 490.0)
  hand = Pointer.finger
  var harmful = List<(Pixel, Pixel, Fidget)>()
  for (first, second) in [
    (face, empty),
    (empty, message),
    (message, face),
    (message, (250.0, 490.0)),
  ] {
    for fidget in Fidget.all {
      player.store(tab, "24", [box(0, 1, 2, 12)])
      saved = tab.stored(:local, "sketch-24")
      player.tap(tab, (4, 0))
      expect tab.count(css(".draft")) == 1
      hand.down(tab, :pixel(first))
      hand.down(tab, :pixel(second), finger: 2)
      match fidget {
        :nothing => {}
        :spreads => hand.move(tab, :pixel((second.0 + 30.0, second.1)), finger: 2)
        :third_finger_taps => {
          hand.down(tab, :pixel((300.0, 230.0)), finger: 3)
          hand.up(tab, finger: 3)
        }
        :first_lands_again => {
          hand.up(tab)
          hand.down(tab, :pixel(first))
        }
        :second_lands_again => {
          hand.up(tab, finger: 2)
          hand.down(tab, :pixel(second), finger: 2)
        }
      }

      hand.up(tab)
      hand.up(tab, finger: 2)
      if tab.count(css(".draft, .refusal")) > 0 or tab.stored(:local, "sketch-24") != saved {
        harmful.push((first, second, fidget))
      }

      tab.press_in(css("#board"), "escape")
      tab.scroll_by(css("#board"), 0.0, -500.0)
    }
  }

  expect harmful == []
}

test "the browser's own zoom lets go of a corner, but scrolling or resizing doesn't" {
  tab = open_tab("/")
  player.tap(tab, (1, 1))
  tab.scroll_by(css("#board"), 0.0, 10.0)
  tab.resize(1000, 800)
  expect tab.count(css(".draft")) == 1
  tab.resize(800, 640, pixel_ratio: 1.25)
  expect tab.count(css(".draft")) == 0
}
