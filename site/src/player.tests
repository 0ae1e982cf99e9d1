// What a player does to the page and sees on it, for the page tests.
import json
import test_tabs { BoundingBox, BrowserTab, css, open_blank_tab, open_tab }
import ./grid { Outline }
import ./sheet { PlacedMark }

// A place is a cell's column and row, and a pixel is a point in the window.
pub type Place = (Int, Int)
pub type Pixel = (F64, F64)

pub fn open_with_pencil(code: Str) -> BrowserTab {
  tab = open_tab("/?puzzle={code}")
  tab.click("Pencil")
  tab
}

pub fn open_in_window(code: Str, width: Int, height: Int, has_touch: Bool = true) -> BrowserTab {
  tab = open_blank_tab()
  if has_touch { tab.add_touch_screen() }
  tab.resize(width, height)
  tab.visit("/?puzzle={code}")
  tab
}

pub fn open_on_phone(code: Str) -> BrowserTab { open_in_window(code, 390, 740) }

pub fn is_pencil_on(tab: BrowserTab) -> Bool { tab.attribute("Pencil", "aria-pressed") == "true" }

// Every press is made with one of these.
pub type Pointer = mouse | finger

// A pointer goes to the middle of a cell, or to a pixel of the window. Finding a pixel takes
// layout, which moves the test to Chromium.
pub type Aim = cell(Place) | pixel(Pixel)

pub fn Pointer.down(self, tab: BrowserTab, at: Aim, finger: Int = 1) {
  (target, x, y) = locate(tab, at)
  if self == :finger { return tab.finger_down(target, x, y, finger: finger) }
  tab.point_at(target, x, y)
  tab.pointer_down()
}

pub fn Pointer.move(self, tab: BrowserTab, to: Aim, finger: Int = 1) {
  (target, x, y) = locate(tab, to)
  if self == :finger {
    tab.finger_move(target, x, y, finger: finger)
  } else {
    tab.point_at(target, x, y)
  }
}

pub fn Pointer.up(self, tab: BrowserTab, finger: Int = 1) {
  if self == :finger { tab.finger_up(finger: finger) } else { tab.pointer_up() }
}

pub fn Pointer.press(self, tab: BrowserTab, at: Aim) {
  @down(tab, at)
  @up(tab)
}

// The usual gestures on the board's cells are those steps put together.

pub fn point(tab: BrowserTab, place: Place) { Pointer.mouse.move(tab, :cell(place)) }

pub fn tap(tab: BrowserTab, place: Place, pointer: Pointer = :mouse) {
  drag(tab, place, place, pointer: pointer)
}

pub fn drag(tab: BrowserTab, from: Place, to: Place, pointer: Pointer = :mouse) {
  drag_and_hold(tab, from, to, pointer: pointer)
  pointer.up(tab)
}

pub fn drag_and_hold(tab: BrowserTab, from: Place, to: Place, pointer: Pointer = :mouse) {
  pointer.down(tab, :cell(from))
  pointer.move(tab, :cell(to))
}

// Returns the middle of a cell, in the units of the board's viewBox.
fn middle(place: Place) -> (Int, Int) { (place.0 * 100 + 50, place.1 * 100 + 50) }

// Returns the element that a step names, and a point in it.
fn locate(tab: BrowserTab, aim: Aim) -> (Text, F64, F64) {
  match aim {
    :cell(place) => (css("#board"), F64(middle(place).0), F64(middle(place).1))
    :pixel(at) => locate_pixel(tab, at)
  }
}

// A step has to name an element, which it scrolls into view. An open dialog is the only one that it
// can reach, and naming the whole page would scroll it to the top.
fn locate_pixel(tab: BrowserTab, at: Pixel) -> (Text, F64, F64) {
  spot = BoundingBox { x: at.0, y: at.1, width: 1.0, height: 1.0 }
  target = if tab.count(css("dialog")) > 0 {
    css("dialog")
  } else if tab.bounding_box(css(".toolbar")).overlaps(spot) {
    css(".toolbar")
  } else {
    css("html")
  }

  box = tab.bounding_box(target)
  (target, at.0 - box.x, at.1 - box.y)
}

pub fn center_of(tab: BrowserTab, target: Str) -> Pixel {
  box = tab.bounding_box(target)
  (box.x + box.width / 2.0, box.y + box.height / 2.0)
}

// Puts outlines and marks on a puzzle as another tab would, which is quicker than drawing them. A
// tab that's frozen at the time doesn't hear of it.
pub fn store(
  tab: BrowserTab,
  code: Str,
  outlines: List<Outline>,
  marks: List<PlacedMark> = [],
  is_heard: Bool = true,
) {
  text = "\{\"outlines\":{json.encode(outlines)},\"notes\":{json.encode(marks)}}"
  tab.store(:local, "sketch-{code}", text, is_heard: is_heard)
}

pub fn title(tab: BrowserTab) -> Text { tab.texts(css("#title")).join("") }

pub fn status(tab: BrowserTab) -> Text { tab.texts(css("#status")).join("") }

// Returns what a screen reader is told of the cell that the board's cursor is in.
pub fn cursor_words(tab: BrowserTab) -> Text { tab.texts(css("#cursor-words")).join("") }

// Returns what a screen reader is told of a doll in the family tree.
pub fn tree_label(tab: BrowserTab, name: Str) -> Text? {
  tab.attribute(css(".member.{name}"), "aria-label")
}

// Reads a rectangle back from the picture, as its left, top, right and bottom cells.
pub fn frame(tab: BrowserTab, selector: Str) -> (Int, Int, Int, Int)? {
  if tab.count(css(selector)) == 0 { return none }
  (x, y) = (try measure(tab, selector, "x"), try measure(tab, selector, "y"))
  (width, height) = (try measure(tab, selector, "width"), try measure(tab, selector, "height"))
  (x / 100, y / 100, (x + width) / 100, (y + height) / 100)
}

pub fn outline(tab: BrowserTab, name: Str) -> (Int, Int, Int, Int)? {
  frame(tab, ".outline.{name} .shell")
}

pub fn reach_of(tab: BrowserTab, name: Str) -> (Int, Int, Int, Int)? { frame(tab, ".reach.{name}") }

// Returns the depth that's penciled in a cell.
pub fn penciled(tab: BrowserTab, place: Place) -> Int? {
  (try tab.texts(in_cell(".penciled", place)).first()).to_int()
}

pub fn is_ringed(tab: BrowserTab, kind: Str, place: Place) -> Bool {
  tab.count(in_cell(".spotlight.{kind}", place)) == 1
}

// Whether the page has just one of these, and it's in this cell.
pub fn is_only_in(tab: BrowserTab, selector: Str, place: Place) -> Bool {
  tab.count(css(selector)) == 1 and tab.count(in_cell(selector, place)) == 1
}

// Returns a target for whatever matches the selector in one cell of the board.
pub fn in_cell(selector: Str, place: Place) -> Text {
  (x, y) = middle(place)
  css("{selector}[transform='translate({x} {y})']")
}

fn measure(tab: BrowserTab, selector: Str, attribute: Str) -> Int? {
  (try tab.attribute(css(selector), attribute)).to_int()
}

// Presses keys one after another, as in "right right space".
pub fn press_keys(tab: BrowserTab, keys: Str) {
  for key in keys.words() { tab.press(key) }
}
