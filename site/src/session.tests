// Plays generated moves on the page, and compares what it shows with a plain model of the rules.
// The model works on sets of cells, and calls none of the game's code.
import test_tabs { BrowserTab, css, open_tab }
import ./helpers { box }
import ./player { outline, status }

with test_tabs

type Line = Int where 0 <= it < 7
type Doll = Int where 0 <= it < 3
type Place = (Int, Int)
type Shape = (Int, Int, Int, Int)
type Family = List<Shape?>

type Move =
  | draw(Doll, Line, Line)
  | draw_right(Doll)
  | rub_out(Doll)
  | undo
  | redo
  | start_over
  | reload
  | draw_elsewhere(Doll, Line, Line, is_heard: Bool)
  | solve_elsewhere(is_heard: Bool)

type Moves = List<Move> where it.size <= 12

// This is puzzle 3, in which Nina holds Olga, who holds Vera. Each face counts one child but
// Vera's.
const names: List<Text> = ["Olga", "Vera", "Nina"]
const faces: List<Place> = [(5, 1), (2, 2), (0, 6)]
const counts = [1, 0, 1]
const far_corners: List<Place> = [(1, 4), (4, 3), (6, 0)]
const numbers: List<(Place, Int)> = [((4, 3), 3), ((2, 4), 2), ((3, 5), 1)]

fn between(a: Place, b: Place) -> Shape {
  (min(a.0, b.0), min(a.1, b.1), max(a.0, b.0), max(a.1, b.1))
}

fn cells_of(shape: Shape) -> List<Place> {
  var cells = List<Place>()
  for x in shape.0..=shape.2 {
    for y in shape.1..=shape.3 { cells.push((x, y)) }
  }

  cells
}

// An edge is known by its middle, in half cells.
fn edges_of(shape: Shape) -> List<Place> {
  cells = cells_of(shape)
  var edges = List<Place>()
  for (x, y) in cells {
    for (across, down) in [(1, 0), (-1, 0), (0, 1), (0, -1)] {
      if not cells.has((x + across, y + down)) { edges.push((2 * x + across, 2 * y + down)) }
    }
  }

  edges
}

fn is_within(inner: Shape, outer: Shape) -> Bool {
  around = cells_of(outer)
  cells_of(inner).all(cell => around.has(cell))
}

fn can_share_a_board(a: Shape, b: Shape) -> Bool {
  (cells, edges) = (cells_of(b), edges_of(b))
  not edges_of(a).any(edge => edges.has(edge))
    and (is_within(a, b) or is_within(b, a) or not cells_of(a).any(cell => cells.has(cell)))
}

fn is_allowed(family: Family, doll: Int, shape: Shape) -> Bool {
  corners = [(shape.0, shape.1), (shape.2, shape.1), (shape.0, shape.3), (shape.2, shape.3)]
  for other, drawn in family {
    if other == doll { continue }
    if corners.has(faces[other]) or (drawn is some(hers) and not can_share_a_board(shape, hers)) {
      return false
    }
  }

  true
}

fn children(family: Family, doll: Int) -> List<Text> {
  var found = List<Text>()
  for child, drawn in family {
    own = drawn else continue
    holders = family.filter_map(it => it).filter(it => it != own and is_within(own, it))
    if holders.min_by(it => cells_of(it).size) is some(smallest) and family[doll] == smallest {
      found.push(names[child])
    }
  }

  found
}

fn depth(family: Family, place: Place) -> Int {
  family.count(it => it is some(shape) and cells_of(shape).has(place))
}

fn is_solved(family: Family) -> Bool {
  family.all(it => it is not none)
    and numbers.all(((place, clue)) => depth(family, place) == clue)
    and [0, 1, 2].all(doll => children(family, doll).size == counts[doll])
}

data Model {
  family: Family = [none, none, none],
  past: List<Family> = [],
  future: List<Family> = [],
  // What another tab has saved, if this one hasn't heard of it.
  unheard: Family? = none,
  // The board on which an outline was last refused.
  refused_on: Family? = none,
}

fn Model.newest(self) -> Family { @unheard else @family }

// Every move is made on the newest saved board, and Undo never takes back another tab's.
fn Model.catch_up(edit self) {
  if @unheard.take() is some(family) and family != @family { self = Model { family } }
}

fn Model.change_to(edit self, next: Family) {
  if next == @family { return }
  @past.push(@family)
  @future = []
  @family = next
}

fn Model.set(edit self, doll: Int, shape: Shape?) {
  if is_solved(@family) { return }
  @catch_up()
  if is_solved(@family) { return }
  if shape is some(hers) and not is_allowed(@family, doll, hers) {
    @refused_on = @family
    return
  }

  var next = copy @family
  next[doll] = shape
  @change_to(next)
}

fn walk(tab: BrowserTab, edit cursor: Place, to: Place) {
  for _ in 0..(to.0 - cursor.0).abs() {
    tab.press(if to.0 < cursor.0 { "left" } else { "right" })
  }

  for _ in 0..(to.1 - cursor.1).abs() {
    tab.press(if to.1 < cursor.1 { "up" } else { "down" })
  }

  cursor = to
}

// Space on a drawn doll's face rubs her out, so she's taken by her bead, or else rubbed out first.
fn draw(tab: BrowserTab, edit cursor: Place, edit model: Model, doll: Int, far: Place) {
  face = faces[doll]
  var start = face
  if model.family[doll] is some(hers) {
    start = (hers.0 + hers.2 - face.0, hers.1 + hers.3 - face.1)
  }

  walk(tab, edit cursor, start)
  if start == face and model.family[doll] is not none {
    tab.press("space")
    model.set(doll, none)
  }

  tab.press("space")
  walk(tab, edit cursor, far)
  tab.press("space")
  model.set(doll, between(face, far))
}

fn save_elsewhere(tab: BrowserTab, edit model: Model, family: Family, is_heard: Bool) {
  if family == model.newest() { return }  // A browser doesn't report a save that changes nothing.
  outlines = family.filter_map(shape => shape.map(it => box(it.0, it.1, it.2, it.3)))
  player.store(tab, "3", outlines, is_heard: is_heard)
  model.unheard = family
  if is_heard { model.catch_up() }
}

fn expect_page_shows(tab: BrowserTab, family: Family) {
  for doll, name in names {
    expect outline(tab, name.lower_ascii()) == family[doll]
    held = children(family, doll)
    label = if family[doll] is none {
      "{name} isn't drawn yet."
    } else {
      "{name} holds {if held.is_empty() { "nobody" } else { held.join(", ") }}."
    }

    expect tab.attribute(css(".member.{name.lower_ascii()}"), "aria-label") == label
    is_content = family[doll] is not none and held.size == counts[doll]
    expect tab.count(css(".face.{name.lower_ascii()} .content")) == Int(is_content)
  }

  for (place, clue) in numbers {
    mark = if depth(family, place) < clue {
      "short"
    } else if depth(family, place) > clue {
      "over"
    } else {
      "exact"
    }

    expect tab.count(css(".depth.{mark}", text: "{clue}")) == 1
  }

  expect status(tab).starts_with("Solved!") == is_solved(family)
}

fn play(moves: [Move]) {
  tab = open_tab("/?puzzle=3")
  tab.click("Sound")  // With no sound to make, the page can run in the simulated browser.
  var model = Model {}, cursor: Place = (0, 0)
  for move in moves {
    tab.focus(css("#board"))
    match move {
      :draw(doll, x, y) => draw(tab, edit cursor, edit model, doll, (x, y))
      :draw_right(doll) => draw(tab, edit cursor, edit model, doll, far_corners[doll])
      :rub_out(doll) => if model.family[doll] is not none {
        walk(tab, edit cursor, faces[doll])
        tab.press("delete")
        model.set(doll, none)
      }
      :undo => {
        tab.press("ctrl+z")
        model.catch_up()
        if model.past.pop() is some(family) {
          model.future.push(replace(edit model.family, family))
        }
      }
      :redo => {
        tab.press("ctrl+shift+z")
        model.catch_up()
        if model.future.pop() is some(family) {
          model.past.push(replace(edit model.family, family))
        }
      }
      :start_over => if model.family.any(it => it is not none) {
        tab.click("Start over")
        model.catch_up()
        model.change_to([none, none, none])
      }
      :reload => {
        tab.reload()
        model = Model { family: model.newest() }
        cursor = (0, 0)
      }
      :draw_elsewhere(doll, x, y, is_heard) => {
        var family = model.newest()
        shape = between(faces[doll], (x, y))
        family[doll] = if is_allowed(family, doll, shape) { shape } else { none }
        save_elsewhere(tab, edit model, family, is_heard)
      }
      :solve_elsewhere(is_heard) => {
        answer = List.filled_by(3, doll => some(between(faces[doll], far_corners[doll])))
        save_elsewhere(tab, edit model, answer, is_heard)
      }
    }

    expect_page_shows(tab, model.family)

    // A refusal is only true of the board that gave it.
    if tab.count(css(".refusal, .spotlight")) > 0 { expect model.refused_on == model.family }
  }
}

test "after any moves, the page shows what the rules say" (moves: Moves) {
  set_time_limit(120s)
  play(moves)
}

test "and so it does when they begin on a solved board" (moves: Moves) {
  set_time_limit(120s)
  solution: List<Move> = [:draw_right(1), :draw_right(2), :draw_right(0)]
  play(solution + moves)
}
