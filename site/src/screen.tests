// What's in sight without scrolling, on screens of different shapes.
import test_tabs { BrowserTab, css, open_tab, wait }
import ./catalog
import ./dolls
import ./helpers { answer_to }
import ./nesting
import ./player { drag, open_in_window, status, tap }

with test_tabs

// A tab, with the size of its window.
data Screen { tab: BrowserTab, width: Int, height: Int }

fn Screen.new(code: Str, width: Int, height: Int, has_touch: Bool = true) -> Screen {
  Screen { tab: open_in_window(code, width, height, has_touch: has_touch), width, height }
}

fn Screen.shows(self, target: Str) -> Bool {
  @tab.bounding_boxes(target).all(box => {
    0.0 <= box.x <= F64(@width) - box.width and 0.0 <= box.y <= F64(@height) - box.height
  })
}

test "on a phone that's on its side, the board, the message and the buttons are in sight" {
  phone = Screen("20", 667, 375)
  for target in [css("#board"), css("#status"), "Undo", "Redo", "Start over", "Pencil", "Hint"] {
    expect phone.shows(target)
  }

  before = phone.tab.bounding_boxes(css("header, #board"))
  drag(phone.tab, (2, 2), (3, 3), pointer: :finger)
  expect status(phone.tab) == "A doll needs a face in one of her corners."
  expect phone.shows(css(".refusal")) and phone.tab.bounding_boxes(css("header, #board")) == before
}

test "an upright phone opens at the top, with a row of buttons and room for two generations" {
  phone = Screen("22", 390, 740)
  phone.tab.set_reduced_motion(true)
  expect phone.shows("How to play") and phone.shows("Puzzles")
  rows = phone.tab.bounding_boxes(css(".toolbar button")).map(box => box.y)
  expect rows == List.filled(5, rows[0])
  expect phone.tab.bounding_box(css("#board")).width >= 354.0
  drag(phone.tab, (11, 0), (0, 11), pointer: :finger)
  drag(phone.tab, (1, 1), (7, 10), pointer: :finger)
  expect phone.tab.texts(css(".caption")) == ["Olga 1/4", "Vera 0/1"]
  expect phone.shows(css(".member.olga, .member.vera")) and phone.shows("Puzzles")
}

test "a phone has room for the pencil, and using it neither scrolls nor zooms" {
  set_time_limit(120s)

  // These are the board's sizes from before there was a pencil.
  (width, height, size) = each((390, 740, 354.15), (320, 568, 288.0), (667, 375, 337.65))
  phone = Screen("24", width, height)
  expect_playable(phone)
  expect phone.tab.count(css(".toolbar button")) == 5
  expect phone.tab.bounding_box(css("#board")).width >= size
  before = phone.tab.bounding_boxes(css("header, #board, .toolbar"))
  phone.tab.tap("Pencil")
  drag(phone.tab, (0, 1), (2, 11), pointer: :finger)
  for _ in 0..8 { tap(phone.tab, (12, 0), pointer: :finger) }
  expect player.reach_of(phone.tab, "vera") == (0, 1, 2, 11)
  expect player.penciled(phone.tab, (12, 0)) == 7
  drag(phone.tab, (12, 0), (12, 9), pointer: :finger)
  expect phone.shows(css(".refusal"))
  expect phone.tab.bounding_boxes(css("header, #board, .toolbar")) == before
}

test "a phone has room for the link that inks reaches, and for what it has to say" {
  set_time_limit(120s)
  (width, height) = each((390, 740), (320, 568), (667, 375))
  phone = Screen("24", width, height)
  parts = css("header, #board, .toolbar")
  before = phone.tab.bounding_boxes(parts)
  phone.tab.tap("Pencil")
  drag(phone.tab, (0, 1), (2, 12), pointer: :finger)
  expect_playable(phone)
  expect phone.tab.is_visible("Ink my reaches") and phone.shows("Ink my reaches")
  expect phone.tab.count(css(".toolbar button")) == 5 and phone.tab.bounding_boxes(parts) == before
  phone.tab.tap("Ink my reaches")
  expect status(phone.tab) == "1 of 11 dolls drawn."
  drag(phone.tab, (1, 2), (2, 3), pointer: :finger)
  drag(phone.tab, (1, 6), (2, 7), pointer: :finger)
  wait(1s)  // With no time between them, the two taps would be one double tap.
  phone.tab.tap("Ink my reaches")
  expect status(phone.tab) == "2 reaches weren't inked. Zoya's would share an edge with Vera."
  expect phone.shows(css(".refusal")) and phone.tab.bounding_boxes(parts) == before
}

// Phones both ways up, tablets and desktop windows, with some on each side of a change of layout.
const sizes: List<(Int, Int)> = [
  (568, 320), (667, 375), (844, 390), (932, 430), (540, 499), (1280, 499),
  (320, 568), (360, 640), (375, 553), (390, 740), (412, 800), (430, 932),
  (540, 500), (759, 600), (744, 1133), (760, 500), (760, 600), (1280, 560), (1280, 800),
]

fn expect_playable(screen: Screen) {
  parts = [css("header"), css("#board"), css("#status"), css(".toolbar")]
  expect parts.all(part => screen.shows(part))
  rows = screen.tab.bounding_boxes(css(".toolbar button")).map(box => box.y)
  expect rows.all(row => row == rows[0])
  expect not screen.tab.overflows_horizontally(css("html"))
  expect not screen.tab.overflows_horizontally(css(".toolbar"))
  boxes = screen.tab.bounding_boxes(css("header, #title, #board, #status, .toolbar, .portrait"))
  for index, box in boxes { expect not boxes[..index].any(other => other.overlaps(box)) }
}

test "any screen shows the masthead, the board, the message and a row of buttons together" {
  set_time_limit(240s)

  // The second lesson has the longest tip, and a daily family has the longest title.
  screen = Screen("1", 1280, 800, has_touch: each(true, false))
  for (width, height) in sizes {
    resized = Screen { ..screen, width, height }
    screen.tab.resize(width, height)
    screen.tab.visit("/?puzzle=2")
    expect_playable(resized)
    screen.tab.press("h")
    expect_playable(resized)
    screen.tab.visit("/?puzzle=2027-01-07")
    expect_playable(resized)
  }
}

test "however a puzzle is reached, it opens at the top" {
  (width, height) = each((390, 740), (667, 375))
  phone = Screen("22", width, height)
  for clicks in ["Skip to the next puzzle", "Previous puzzle", "Puzzles/24. The empress"] {
    phone.tab.scroll_by(css("#status"), 0.0, 30.0)
    expect not phone.shows(css("header"))
    for target in clicks.split('/') { phone.tab.click(target) }
    expect_playable(phone)
    expect phone.tab.is_focused(css("main"))
  }
}

test "on an upright phone, the board is as wide as the screen allows" {
  phone = Screen("22", 390, 740)
  for (width, height) in sizes.filter(size => size.0 <= 430) {
    phone.tab.resize(width, height)
    expect phone.tab.bounding_box(css("#board")).width >= 0.9 * F64(width)
  }
}

test "an upright phone shows two generations of any of the shelf's families as it's drawn" {
  set_time_limit(240s)
  phone = Screen("1", 390, 740)
  phone.tab.set_reduced_motion(true)
  for index, level in catalog.shelf {
    answer = answer_to(level.puzzle)
    phone.tab.visit("/?puzzle={index + 1}")
    order = nesting.outermost_first(answer)
    for count in [1, 2, order.size] {
      player.store(phone.tab, "{index + 1}", order[..count].map(it => it.1))
      elders =
        order[..count].filter(it => nesting.depth_at(answer, level.puzzle.faces[it.0].cell) <= 2)
      expect phone.shows(css(elders.map(it => ".member.{dolls.character(it.0).name}").join(", ")))
    }
  }
}

test "each button's label is in its middle, from top to bottom" {
  set_time_limit(120s)
  screen = Screen("2", 1280, 800)
  for (width, height) in sizes {
    screen.tab.resize(width, height)
    labels = screen.tab.bounding_boxes(css(".toolbar button span"))
    for index, button in screen.tab.bounding_boxes(css(".toolbar button")) {
      // A box with room to spare could be in the middle while its letters aren't.
      label = labels[index]
      expect label.height <= 14.0
      expect (label.y + label.height / 2.0 - button.y - button.height / 2.0).abs() <= 0.5
    }
  }
}

test "the page's name takes two lines at most" {
  set_time_limit(120s)
  screen = Screen("24", 1280, 800, has_touch: each(true, false))
  for (width, height) in sizes + [(339, 568), (340, 568)] {
    screen.tab.resize(width, height)

    // Three lines of the smallest letters are 46 pixels high.
    expect screen.tab.bounding_box(css("h1")).height <= 40.0
    expect not screen.tab.overflows_horizontally(css("header"))
  }
}

test "a window that's narrow and low has room for a refusal, a hint and the five buttons" {
  set_time_limit(120s)
  (width, height) = each((533, 320), (480, 320), (412, 390), (360, 390), (320, 480))
  phone = Screen("24", width, height)
  drag(phone.tab, (2, 5), (3, 6), pointer: :finger)
  expect status(phone.tab) == "A doll needs a face in one of her corners."
  expect phone.shows(css("#board, .refusal, .toolbar button"))
  expect phone.tab.count(css(".toolbar button")) == 5
  phone.tab.click("Hint")
  expect phone.shows("Draw it for me")
  expect_playable(phone)
}

fn is_promised(width: Int, height: Int) -> Bool {
  [(480, 320), (360, 390), (320, 480)].any(least => width >= least.0 and height >= least.1)
}

test "every window that's promised shows the board, the whole message and the five buttons" {
  set_time_limit(240s)
  screen = Screen("2", 1280, 800, has_touch: each(true, false))

  // The longest message of all is a hint that comes after a wrong address.
  if each(false, true) {
    screen.tab.visit("/?puzzle=none")
    screen.tab.press("h")
    expect status(screen.tab).starts_with("The address") and screen.tab.is_visible("Draw it for me")
  }

  var cramped = List<(Int, Int)>()
  for width in [320, 360, 420, 479, 480, 539, 540, 759, 760, 1280] {
    for height in [320, 389, 390, 401, 449, 480, 499, 500, 620] {
      if not is_promised(width, height) { continue }
      screen.tab.resize(width, height)
      parts = css("#board, #status, .toolbar button")
      boxes = screen.tab.bounding_boxes(parts)
      if not (Screen { ..screen, width, height }).shows(parts) { cramped.push((width, height)) }
      for index, box in boxes { expect not boxes[..index].any(other => other.overlaps(box)) }
      expect boxes.size == 7 and boxes[0].width >= 130.0
      expect (boxes[0].width - boxes[0].height).abs() < 1.0
    }
  }

  expect cramped == []
}

test "the board doesn't shrink in a window that has just enough room for it" {
  set_time_limit(120s)
  (width, height, has_touch, size) = each(
    (480, 490, true, 278.6),
    (412, 461, false, 263.4),
    (539, 499, true, 282.1),
    (759, 500, true, 275.7),
    (760, 500, true, 235.6),
    (540, 320, true, 242.7),
  )

  screen = Screen("24", width, height, has_touch: has_touch)
  expect_playable(screen)
  expect screen.tab.bounding_box(css("#board")).width >= size
}

test "the board is to the left of the message in a low window, and above it in a taller one" {
  set_time_limit(120s)
  tab = open_in_window("2", 1280, 800)
  for (width, height) in [(480, 400), (539, 449), (540, 499), (760, 499)] {
    tab.resize(width, height)
    expect is_left_of(tab, "#board", "#status")
  }

  for (width, height) in [(480, 401), (539, 450), (540, 500)] {
    tab.resize(width, height)
    expect is_above(tab, "#board", "#status")
  }
}

test "the family tree is under the buttons until the window is 760 pixels wide" {
  tab = open_in_window("2", 759, 500)
  expect is_above(tab, ".toolbar", ".portrait")
  tab.resize(760, 500)
  expect is_left_of(tab, "#board", ".portrait") and not is_above(tab, "#board", ".portrait")
}

fn is_left_of(tab: BrowserTab, one: Str, other: Str) -> Bool {
  box = tab.bounding_box(css(one))
  box.x + box.width <= tab.bounding_box(css(other)).x
}

fn is_above(tab: BrowserTab, one: Str, other: Str) -> Bool {
  box = tab.bounding_box(css(one))
  box.y + box.height <= tab.bounding_box(css(other)).y
}

test "the page fits a small phone" {
  tab = open_tab("/?puzzle=23")
  tab.resize(340, 700)
  expect not tab.overflows_horizontally(css("html"))
  for dialog in ["Puzzles", "How to play"] {
    tab.click(dialog)
    expect not tab.overflows_horizontally(css("dialog"))
    tab.click("Close")
  }
}

// A finger on the board can't scroll, so the board has to fit. The layout changes at 760 across.
test "in a window of any shape the board is square, fits, and isn't needlessly small" {
  set_time_limit(120s)
  tab = open_tab("/?puzzle=24")
  for width in [320, 390, 568, 667, 759, 760, 844, 1280] {
    for height in [280, 375, 600, 900] {
      tab.resize(width, height)
      board = tab.bounding_box(css("#board"))
      room = F64(min(width, height))
      expect (board.width - board.height).abs() < 1.0 and 0.45 * room <= board.height <= room
    }
  }
}
