// Presses that move a little, on puzzle 24 on a phone, where a cell is 27 pixels wide.
import test_tabs { BrowserTab, css }
import ./helpers { box }
import ./player { Pixel, Place, Pointer, drag, open_on_phone, outline, penciled, tap }

with test_tabs

// Returns the point that's 1 pixel inside a cell's edge or corner. `toward` is (1, 0) for its
// right.
fn just_inside(tab: BrowserTab, place: Place, toward: (Int, Int)) -> Pixel {
  board = tab.bounding_box(css("#board"))
  side = board.width / 13.0
  (
    board.x + (F64(place.0) + 0.5) * side + F64(toward.0) * (side / 2.0 - 1.0),
    board.y + (F64(place.1) + 0.5) * side + F64(toward.1) * (side / 2.0 - 1.0),
  )
}

// Each point of the path is measured from the start.
fn slip(tab: BrowserTab, pointer: Pointer, start: Pixel, path: [Pixel]) {
  pointer.down(tab, :pixel(start))
  for (across, down) in path {
    pointer.move(tab, :pixel((start.0 + across, start.1 + down)))
  }

  pointer.up(tab)
}

test "a tap that slips over a grid line is still a tap on the cell where it began" {
  set_time_limit(120s)
  pointer = each(Pointer.finger, Pointer.mouse)
  tab = open_on_phone("24")
  drag(tab, (0, 1), (2, 12))
  slip(tab, pointer, just_inside(tab, (0, 1), (1, 0)), [(3.0, 0.0)])
  expect outline(tab, "vera") is none
  tap(tab, (0, 1))
  slip(tab, pointer, just_inside(tab, (2, 12), (1, 0)), [(3.0, 0.0)])
  expect outline(tab, "vera") == (0, 1, 2, 12)
  drag(tab, (0, 1), (1, 1))
  expect outline(tab, "vera") == (0, 1, 1, 1)
  tab.click("Pencil")
  slip(tab, pointer, just_inside(tab, (3, 5), (1, 0)), [(3.0, 0.0)])
  expect penciled(tab, (3, 5)) == 0 and tab.count(css(".penciled, .refusal")) == 1
}

test "whichever way it goes, a press is a drag only if it strays over 8 pixels and leaves its cell" {
  set_time_limit(240s)
  (pointer, is_pencil) = (each(Pointer.finger, Pointer.mouse), each(false, true))
  tab = open_on_phone("24")
  if is_pencil { tab.click("Pencil") }

  // Raya's face is at (1, 6). A tap rubs out her outline or her reach, and a drag redraws it.
  face = helpers.at(1, 6)
  var wrong = List<((Int, Int), List<F64>)>()
  for (across, down) in [(1, 0), (0, 1), (-1, 1), (-1, -1)] {
    length = F64(across).hypot(F64(down))
    next_cell = (min(1, 1 + across), min(6, 6 + down), max(1, 1 + across), max(6, 6 + down))
    trials: List<(List<F64>, (Int, Int, Int, Int)?)> = [
      ([7.9], none),
      ([7.0, -7.0, 7.0], none),
      ([-20.0], none),
      ([8.1], next_cell),
      ([12.0, 3.0], next_cell),
    ]

    for (distances, expected) in trials {
      if is_pencil {
        player.store(tab, "24", [], marks: [helpers.reach(face, helpers.at(3, 9))])
      } else {
        player.store(tab, "24", [box(1, 6, 3, 9)])
      }

      path = distances.map(it => (it * F64(across) / length, it * F64(down) / length))
      slip(tab, pointer, just_inside(tab, (1, 6), (across, down)), path)
      shown = if is_pencil { player.reach_of(tab, "raya") } else { outline(tab, "raya") }
      if shown != expected { wrong.push(((across, down), distances)) }
    }
  }

  expect wrong == []
}
