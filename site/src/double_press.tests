import test_tabs { BrowserTab, css, open_blank_tab, open_tab, wait }
import ./catalog
import ./helpers { box }
import ./player { Pixel, Pointer, center_of, drag, open_on_phone, outline, reach_of, status }

with test_tabs

fn press_twice(tab: BrowserTab, pointer: Pointer, at: Pixel, gap: Duration = 150ms) {
  pointer.press(tab, :pixel(at))
  wait(gap)
  pointer.press(tab, :pixel(at))
}

test "a double click on a puzzle's tile spares the doll whose face comes under it" {
  tab = open_tab("/?puzzle=2")
  drag(tab, (4, 1), (4, 3))
  tab.visit("/?puzzle=3")
  tab.click("Puzzles")
  press_twice(tab, :mouse, (464.0, 240.0), gap: each(80ms, 300ms, 450ms))
  expect tab.address() == "/?puzzle=2" and outline(tab, "olga") == (4, 1, 4, 3)
  expect tab.is_disabled("Undo")
  other = open_tab("/?puzzle=2")
  expect outline(other, "olga") == (4, 1, 4, 3)
  other.close()
  wait(1s)
  Pointer.mouse.press(tab, :pixel((464.0, 240.0)))
  expect outline(tab, "olga") is none
}

test "a double tap on a puzzle's tile spares the doll whose face comes under it" {
  tab = open_on_phone("4")
  drag(tab, (5, 5), (3, 5))
  tab.visit("/?puzzle=3")
  tab.tap("Puzzles")
  press_twice(tab, :finger, (296.0, 377.0))
  expect tab.address() == "/?puzzle=4" and outline(tab, "zoya") == (3, 5, 5, 5)
  tab.reload()
  expect outline(tab, "zoya") == (3, 5, 5, 5)
}

test "a double click on a tile picks no corner and makes no mark, but a drag elsewhere works" {
  tab = open_tab("/?puzzle=3")
  tab.click("Puzzles")
  press_twice(tab, :mouse, center_of(tab, "2. Side by side"))
  expect status(tab) == catalog.shelf[1].tip and tab.count(css(".draft")) == 0
  tab.click("Pencil")
  tab.click("Puzzles")
  press_twice(tab, :mouse, center_of(tab, "2. Side by side"))
  expect tab.count(css("dialog, .penciled, .reach, .draft")) == 0
  tab.click("Puzzles")
  tab.click("2. Side by side")
  drag(tab, (2, 3), (1, 1))
  expect reach_of(tab, "vera") == (1, 1, 2, 3)
}

// Each press that puts something else under the pointer.
type Exit =
  | tile(Int)
  | unfinished_tile
  | today
  | close(dialog: Text)
  | outside(dialog: Text)
  | next_puzzle

// Sets the page up for that press, and returns where to make it.
fn lead_up_to(tab: BrowserTab, exit: Exit) -> Pixel {
  tab.visit("/?puzzle=small-1")
  if tab.is_disabled("Start over") {
    player.press_keys(tab, "h")
    tab.click("Draw it for me")
  }

  tab.visit("/?puzzle=1")
  if exit == :next_puzzle {
    player.store(tab, "1", [box(0, 0, 4, 4), box(1, 1, 3, 2)])
    tab.scroll_by(css("#status"), 0.0, 200.0)
  } else {
    tab.click(if exit is :close(name) | :outside(name) { name } else { "Puzzles" })
  }

  target = match exit {
    :tile(number) => "{number}. {catalog.shelf[number - 1].title}"
    :unfinished_tile => css(".unfinished .tile")
    :today => "Today's family"
    :close(_) => "Close"
    :outside(_) => return (tab.bounding_box(css("dialog")).x - 5.0, 300.0)
    :next_puzzle => "Next puzzle"
  }

  tab.focus(target)  // This scrolls it into view.
  center_of(tab, target)
}

// All that a press could have changed.
fn outcome(tab: BrowserTab) -> (Text, Int, Bool, Bool) {
  parts = tab.count(css("dialog, #board .outline, .reach, .penciled, .draft"))
  (tab.screen(), parts, tab.is_focused(css("main")), tab.is_focused(css("#board")))
}

test "a double press that closes a dialog or opens a puzzle does just what a single one does" {
  set_time_limit(240s)
  (pointer, width, height, gap, drift) = each(
    (Pointer.mouse, 1280, 800, 40ms, 0.0),
    (Pointer.mouse, 900, 520, 490ms, 3.0),
    (Pointer.finger, 320, 568, 250ms, 16.0),
  )

  (once, twice) = (open_blank_tab(browser: "once"), open_blank_tab(browser: "twice"))
  for tab in [once, twice] {
    if pointer == :finger { tab.add_touch_screen() }
    tab.resize(width, height)
  }

  exits: List<Exit> = [
    :tile(1), :tile(2), :tile(3), :unfinished_tile, :today, :close("Puzzles"),
    :close("How to play"), :outside("Puzzles"), :outside("How to play"), :next_puzzle,
  ]

  var differing = List<Exit>()
  for exit in exits {
    pointer.press(once, :pixel(lead_up_to(once, exit)))
    (x, y) = lead_up_to(twice, exit)
    pointer.press(twice, :pixel((x, y)))
    wait(gap)
    pointer.press(twice, :pixel((x + drift, y + drift)))

    // The board's cursor follows a mouse, whether or not it's pressed.
    if pointer == :mouse { pointer.move(once, :pixel((x + drift, y + drift))) }
    expect once.count(css("dialog")) == 0
    if outcome(twice) != outcome(once) { differing.push(exit) }
  }

  expect differing == []
}

test "no corner stays picked behind a dialog, even if the board never had the focus" {
  tab = open_on_phone("1")

  // A finger that wanders inside one cell picks it, but the browser doesn't take that for a tap.
  (x, y) = center_of(tab, css(".face.vera"))
  Pointer.finger.down(tab, :pixel((x - 28.0, y - 28.0)))
  Pointer.finger.move(tab, :pixel((x + 28.0, y + 28.0)))
  Pointer.finger.up(tab)
  expect tab.count(css(".draft")) == 1
  tab.tap(each("Puzzles", "How to play"))
  tab.press("escape")
  expect tab.count(css("dialog, .draft")) == 0
}

test "a second press is dropped only if it's both soon and near, and never after a key" {
  tab = open_tab("/?puzzle=2")
  for (gap, across) in [(510ms, 0.0), (0ms, 25.0)] {
    tab.click("Puzzles")
    Pointer.mouse.press(tab, :pixel((464.0, 240.0)))
    wait(gap)
    Pointer.mouse.press(tab, :pixel((464.0 + across, 240.0)))
    expect tab.count(css(".draft")) == 1
  }

  tab.click("How to play")
  Pointer.mouse.press(tab, :pixel((464.0, 240.0)))
  tab.press("escape")
  Pointer.mouse.press(tab, :pixel((464.0, 240.0)))
  expect tab.count(css(".draft")) == 1
}

test "a key works at once after a double click" {
  tab = open_tab("/?puzzle=2")
  tab.click("Puzzles")
  press_twice(tab, :mouse, (464.0, 240.0))
  tab.press_in("Pencil", "enter")
  expect player.is_pencil_on(tab)
}
