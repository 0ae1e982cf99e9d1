// Presses that move a little, on puzzle 24 on a phone, where a cell is 27 pixels wide.
import test_tabs { BrowserTab, css }
import ./helpers { box }
import ./player { Pixel, Place, Pointer, drag, open_on_phone, outline, penciled, tap }

with test_tabs

// Returns the point that's 1 pixel inside a cell's edge or corner. `toward` is (1, 0) for its
// right.
fn just_inside(tab: BrowserTab, place: Place, toward: (Int, Int)) -> Pixel {
  board = tab.bounding_box(css("#board"))
  side = board.width / 13.0
  (
    board.x + (F64(place.0) + 0.5) * side + F64(toward.0) * (side / 2.0 - 1.0),
    board.y + (F64(place.1) + 0.5) * side + F64(toward.1) * (side / 2.0 - 1.0),
  )
}

// Each point of the path is measured from the start.
fn slip(tab: BrowserTab, pointer: Pointer, start: Pixel, path: [Pixel]) {
  pointer.down(tab, start)
  for (across, down) in path { pointer.move(tab, (start.0 + across, start.1 + down)) }
  pointer.up(tab)
}

test "a tap that slips over a grid line is still a tap on the cell where it began" {
  set_time_limit(120s)
  pointer = each(Pointer.finger, Pointer.mouse)
  tab = open_on_phone("24")
  drag(tab, (0, 1), (2, 12))
  slip(tab, pointer, just_inside(tab, (0, 1), (1, 0)), [(3.0, 0.0)])
  expect outline(tab, "vera") is none
  tap(tab, (0, 1))
  slip(tab, pointer, just_inside(tab, (2, 12), (1, 0)), [(3.0, 0.0)])
  expect outline(tab, "vera") == (0, 1, 2, 12)
  drag(tab, (0, 1), (1, 1))
  expect outline(tab, "vera") == (0, 1, 1, 1)
  tab.click("Pencil")
  slip(tab, pointer, just_inside(tab, (3, 5), (1, 0)), [(3.0, 0.0)])
  expect penciled(tab, (3, 5)) == 0 and tab.count(css(".penciled, .refusal")) == 1
}
