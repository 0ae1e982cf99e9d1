// Plays generated moves on the page, and compares what it shows with a plain model of the rules.
// The model works on sets of cells, and calls none of the game's code.
import test_tabs { BrowserTab, css, open_tab }
import ./helpers { at, box }
import ./player { outline, status }

with test_tabs

type Line = Int where 0 <= it < 7
type Doll = Int where 0 <= it < 3
type Place = (Int, Int)
type Shape = (Int, Int, Int, Int)
type Family = List<Shape?>

type Stroke =
  | reach(Doll, Line, Line)
  | tap(Line, Line)
  | digit(Line, Line, depth: Line)
  | delete_first
  | follow_hint
  | elsewhere(Doll, Line, Line, is_heard: Bool)

type Move =
  | pencil(Stroke)
  | draw(Doll, Line, Line)
  | draw_right(Doll)
  | rub_out(Doll)
  | ink
  | undo
  | redo
  | start_over
  | reload
  | draw_elsewhere(Doll, Line, Line, is_heard: Bool)
  | solve_elsewhere(is_heard: Bool)

type Moves = List<Move> where it.size <= 12

// This is puzzle 3, in which Nina holds Olga, who holds Vera. Each face counts one child but
// Vera's.
const names: List<Text> = ["Olga", "Vera", "Nina"]
const faces: List<Place> = [(5, 1), (2, 2), (0, 6)]
const counts = [1, 0, 1]
const far_corners: List<Place> = [(1, 4), (4, 3), (6, 0)]
const numbers: List<(Place, Int)> = [((4, 3), 3), ((2, 4), 2), ((3, 5), 1)]

fn between(a: Place, b: Place) -> Shape {
  (min(a.0, b.0), min(a.1, b.1), max(a.0, b.0), max(a.1, b.1))
}

fn cells_of(shape: Shape) -> List<Place> {
  var cells = List<Place>()
  for x in shape.0..=shape.2 {
    for y in shape.1..=shape.3 { cells.push((x, y)) }
  }

  cells
}

// An edge is known by its middle, in half cells.
fn edges_of(shape: Shape) -> List<Place> {
  cells = cells_of(shape)
  var edges = List<Place>()
  for (x, y) in cells {
    for (across, down) in [(1, 0), (-1, 0), (0, 1), (0, -1)] {
      if not cells.has((x + across, y + down)) { edges.push((2 * x + across, 2 * y + down)) }
    }
  }

  edges
}

fn is_within(inner: Shape, outer: Shape) -> Bool {
  around = cells_of(outer)
  cells_of(inner).all(cell => around.has(cell))
}

fn can_share_a_board(a: Shape, b: Shape) -> Bool {
  (cells, edges) = (cells_of(b), edges_of(b))
  not edges_of(a).any(edge => edges.has(edge))
    and (is_within(a, b) or is_within(b, a) or not cells_of(a).any(cell => cells.has(cell)))
}

fn is_allowed(family: Family, doll: Int, shape: Shape) -> Bool {
  corners = [(shape.0, shape.1), (shape.2, shape.1), (shape.0, shape.3), (shape.2, shape.3)]
  for other, drawn in family {
    if other == doll { continue }
    if corners.has(faces[other]) or (drawn is some(hers) and not can_share_a_board(shape, hers)) {
      return false
    }
  }

  true
}

fn children(family: Family, doll: Int) -> List<Text> {
  var found = List<Text>()
  for child, drawn in family {
    own = drawn else continue
    holders = family.filter_map(it => it).filter(it => it != own and is_within(own, it))
    if holders.min_by(it => cells_of(it).size) is some(smallest) and family[doll] == smallest {
      found.push(names[child])
    }
  }

  found
}

fn depth(family: Family, place: Place) -> Int {
  family.count(it => it is some(shape) and cells_of(shape).has(place))
}

fn is_solved(family: Family) -> Bool {
  family.all(it => it is not none)
    and numbers.all(((place, clue)) => depth(family, place) == clue)
    and [0, 1, 2].all(doll => children(family, doll).size == counts[doll])
}

data Paper {
  family: Family = [none, none, none],
  reaches: List<Place?> = [none, none, none],
  depths: Map<Place, Int> = Map(),
}

data Model {
  paper: Paper = Paper {},
  past: List<Paper> = [],
  future: List<Paper> = [],
  // What another tab has saved, if this one hasn't heard of it.
  unheard: Paper? = none,
  // The saved text from before that.
  last_heard: Text? = none,
  // The board on which an outline was last refused.
  refused_on: Family? = none,
}

fn Model.newest(self) -> Paper { @unheard else @paper }

// Every move is made on the newest saved board, and Undo never takes back another tab's.
fn Model.catch_up(edit self) {
  if @unheard.take() is some(paper) and paper != @paper { self = Model { paper } }
}

fn Model.change_to(edit self, next: Paper) {
  if next == @paper { return }
  @past.push(@paper)
  @future = []
  @paper = next
}

// Returns the paper that a gesture works on, unless it's solved.
fn Model.begin(edit self) -> Paper? {
  if is_solved(@paper.family) { return none }
  @catch_up()
  if is_solved(@paper.family) { none } else { @paper }
}

fn Model.set(edit self, doll: Int, shape: Shape?) {
  var next = @begin() else return
  if shape is some(hers) and not is_allowed(next.family, doll, hers) {
    @refused_on = next.family
    return
  }

  next.family[doll] = shape
  @change_to(next)
}

fn Model.set_reach(edit self, doll: Int, end: Place?) {
  var next = @begin() else return
  if next.family[doll] is not none {
    @refused_on = next.family
  } else if end != faces[doll] {
    next.reaches[doll] = end
    @change_to(next)
  }
}

// Returns the reach that a doll is showing.
fn Paper.reach(self, doll: Int) -> Shape? {
  if @family[doll] is not none { return none }
  between(faces[doll], try @reaches[doll])
}

fn Paper.shows_a_reach(self) -> Bool { [0, 1, 2].any(doll => @reach(doll) is not none) }

// Returns the dolls whose reaches had to stay in pencil.
fn Model.ink(edit self) -> List<Int> {
  if not @paper.shows_a_reach() { return [] }
  var next = @begin() else return []
  var left = List<Int>()
  for doll in 0..3 {
    hers = next.reach(doll) else continue
    if is_allowed(next.family, doll, hers) { next.family[doll] = hers } else { left.push(doll) }
  }

  @change_to(next)
  if not left.is_empty() { @refused_on = next.family }
  left
}

fn has_clue(place: Place) -> Bool { faces.has(place) or numbers.any(it => it.0 == place) }

// On a board of seven, the highest depth is 4.
fn Model.set_depth(edit self, place: Place, wanted: Int?) {
  var next = @begin() else return
  if wanted is some(count) {
    if count <= 4 and not has_clue(place) { next.depths[place] = count }
  } else {
    _ = next.depths.swap_remove(place)
  }

  @change_to(next)
}

fn walk(tab: BrowserTab, edit cursor: Place, to: Place) {
  for _ in 0..(to.0 - cursor.0).abs() {
    tab.press(if to.0 < cursor.0 { "left" } else { "right" })
  }

  for _ in 0..(to.1 - cursor.1).abs() {
    tab.press(if to.1 < cursor.1 { "up" } else { "down" })
  }

  cursor = to
}

// Space on a drawn doll's face rubs her out, so she's taken by her bead, or else rubbed out first.
fn draw(tab: BrowserTab, edit cursor: Place, edit model: Model, doll: Int, far: Place) {
  face = faces[doll]
  var start = face
  if model.paper.family[doll] is some(hers) {
    start = (hers.0 + hers.2 - face.0, hers.1 + hers.3 - face.1)
  }

  walk(tab, edit cursor, start)
  if start == face and model.paper.family[doll] is not none {
    tab.press("space")
    model.set(doll, none)
  }

  tab.press("space")
  walk(tab, edit cursor, far)
  tab.press("space")
  model.set(doll, between(face, far))
}

fn save_elsewhere(tab: BrowserTab, edit model: Model, paper: Paper, is_heard: Bool) {
  if paper == model.newest() { return }  // A browser doesn't report a save that changes nothing.
  if model.unheard is none { model.last_heard = tab.stored(:local, "sketch-3") }
  outlines = paper.family.filter_map(shape => shape.map(it => box(it.0, it.1, it.2, it.3)))
  var marks = paper.depths.map((place, count) => helpers.depth(at(place.0, place.1), count))
  for doll, (x, y) in faces {
    if paper.reaches[doll] is some(end) { marks.push(helpers.reach(at(x, y), at(end.0, end.1))) }
  }

  // A move that's taken back before it's heard of leaves the text as it was.
  if paper == model.paper {
    tab.store(:local, "sketch-3", model.last_heard, is_heard: is_heard)
  } else {
    player.store(tab, "3", outlines, marks: marks, is_heard: is_heard)
  }

  model.unheard = paper
  if is_heard { model.catch_up() }
}

const answer: Family = List.filled_by(3, doll => some(between(faces[doll], far_corners[doll])))

fn follow_hint(tab: BrowserTab, edit model: Model) {
  paper = copy model.paper
  if is_solved(paper.family) or model.unheard is not none { return }
  tab.press("h")
  said = status(tab)
  tab.click(css("#status button"))
  for doll, drawn in paper.family {
    if drawn is not none and drawn != answer[doll] { return model.set(doll, none) }
  }

  for doll, face in faces {
    end = paper.reaches[doll] else continue
    is_right = is_within(between(face, end), between(face, far_corners[doll]))
    if paper.family[doll] is none and not is_right { return model.set_reach(doll, none) }
  }

  for place in paper.depths.keys().sorted_by(it => (it.1, it.0)) {
    if paper.depths.get(place) != depth(answer, place) { return model.set_depth(place, none) }
  }

  doll = names.find_where(name => said.starts_with("Only one outline suits {name}."))
    else panic("nothing is wrong, but the hint was: {said}")
  model.set(doll, answer[doll])
}

fn use_pencil(tab: BrowserTab, edit cursor: Place, edit model: Model, stroke: Stroke) {
  match stroke {
    :reach(doll, x, y) => {
      walk(tab, edit cursor, faces[doll])
      tab.press("space")
      if model.paper.family[doll] is not none or model.paper.reaches[doll] is not none {
        return model.set_reach(doll, none)
      }

      walk(tab, edit cursor, (x, y))
      tab.press("space")
      model.set_reach(doll, cursor)
    }
    :tap(x, y) => if not faces.has((x, y)) {
      walk(tab, edit cursor, (x, y))
      for _ in 0..1 + x {
        tab.press("space")
        next = (model.newest().depths.get(cursor) else -1) + 1
        model.set_depth(cursor, if next <= 4 { next } else { none })
      }
    }
    :digit(x, y, count) => {
      walk(tab, edit cursor, (x, y))
      tab.press("{count}")

      // A digit goes by the newest saved board, even if the one that's showing is solved. That has
      // no Pencil button, but its label says whether the pencil is on.
      label = tab.attribute(css("#board"), "aria-label") else panic("the board has a label")
      if label.contains("with the pencil on") { model.catch_up() }
      model.set_depth(cursor, count)
    }
    :delete_first => if model.paper.depths.keys().first() is some(place) {
      walk(tab, edit cursor, place)
      tab.press("delete")
      model.set_depth(place, none)
    }
    :follow_hint => follow_hint(tab, edit model)
    :elsewhere(doll, x, y, is_heard) => if not has_clue((x, y)) {
      var paper = model.newest()
      paper.reaches[doll] = (x, y)
      paper.depths[(x, y)] = doll
      save_elsewhere(tab, edit model, paper, is_heard)
    }
  }
}

fn expect_marks_show(tab: BrowserTab, paper: Paper) {
  if is_solved(paper.family) {
    expect tab.count(css(".reach, .penciled")) == 0
    return
  }

  for doll, name in names {
    expect player.reach_of(tab, name.lower_ascii()) == paper.reach(doll)
  }

  if tab.count(css(".refusal, .spotlight, .draft")) == 0 {
    offer = "{paper.family.count(it => it is not none)} of 3 dolls drawn. Ink my reaches"
    expect (status(tab) == offer) == paper.shows_a_reach()
  }

  expect tab.count(css(".penciled")) == paper.depths.size
  for place, count in paper.depths { expect player.penciled(tab, place) == count }
}

fn expect_page_shows(tab: BrowserTab, family: Family) {
  for doll, name in names {
    expect outline(tab, name.lower_ascii()) == family[doll]
    held = children(family, doll)
    label = if family[doll] is none {
      "{name} isn't drawn yet."
    } else {
      "{name} holds {if held.is_empty() { "nobody" } else { held.join(", ") }}."
    }

    expect player.tree_label(tab, name.lower_ascii()) == label
    is_content = family[doll] is not none and held.size == counts[doll]
    expect tab.count(css(".face.{name.lower_ascii()} .content")) == Int(is_content)
  }

  for (place, clue) in numbers {
    mark = if depth(family, place) < clue {
      "short"
    } else if depth(family, place) > clue {
      "over"
    } else {
      "exact"
    }

    expect tab.count(css(".depth.{mark}", text: "{clue}")) == 1
  }

  expect status(tab).starts_with("Solved!") == is_solved(family)
}

fn play(moves: [Move]) {
  tab = open_tab("/?puzzle=3")
  tab.click("Sound")  // With no sound to make, the page can run in the simulated browser.
  var model = Model {}, cursor: Place = (0, 0)
  for move in moves {
    tab.focus(css("#board"))
    is_pencil_on = tab.count(css(".toolbar [aria-pressed=true]")) == 1
    if move is not :ink and is_pencil_on != (move is :pencil(_)) { tab.press("p") }
    match move {
      :pencil(stroke) => use_pencil(tab, edit cursor, edit model, stroke)
      :draw(doll, x, y) => draw(tab, edit cursor, edit model, doll, (x, y))
      :draw_right(doll) => draw(tab, edit cursor, edit model, doll, far_corners[doll])
      :rub_out(doll) => if model.paper.family[doll] is not none {
        walk(tab, edit cursor, faces[doll])
        tab.press("delete")
        model.set(doll, none)
      }
      :ink => {
        tab.press("i")
        if model.ink().first() is some(doll) {
          expect status(tab).contains("n't inked. {names[doll]}'s ")
        }
      }
      :undo => {
        tab.press("ctrl+z")
        model.catch_up()
        if model.past.pop() is some(paper) { model.future.push(replace(edit model.paper, paper)) }
      }
      :redo => {
        tab.press("ctrl+shift+z")
        model.catch_up()
        if model.future.pop() is some(paper) { model.past.push(replace(edit model.paper, paper)) }
      }
      :start_over => if model.paper != (Paper {}) {
        tab.click("Start over")
        model.catch_up()
        model.change_to(Paper {})
      }
      :reload => {
        tab.reload()
        model = Model { paper: model.newest() }
        cursor = (0, 0)
      }
      :draw_elsewhere(doll, x, y, is_heard) => {
        var paper = model.newest()
        shape = between(faces[doll], (x, y))
        paper.family[doll] = if is_allowed(paper.family, doll, shape) { shape } else { none }
        save_elsewhere(tab, edit model, paper, is_heard)
      }
      :solve_elsewhere(is_heard) =>
        save_elsewhere(tab, edit model, Paper { ..model.newest(), family: answer }, is_heard)
    }

    expect_page_shows(tab, model.paper.family)
    expect_marks_show(tab, model.paper)

    // A refusal is only true of the board that gave it.
    if tab.count(css(".refusal, .spotlight")) > 0 { expect model.refused_on == model.paper.family }
  }
}

test "after any moves, the page shows what the rules say" (moves: Moves) {
  set_time_limit(120s)
  play(moves)
}

test "after moves that begin on a solved board, the page shows what the rules say" (moves: Moves) {
  set_time_limit(120s)
  solution: List<Move> = [:draw_right(1), :draw_right(2), :draw_right(0)]
  play(solution + moves)
}

test "a digit marks a board that still looks solved, if another tab has rubbed a doll out" {
  solve = List.filled(3, Move.pencil(:follow_hint))
  play(solve + [:draw_elsewhere(0, 0, 0, false), :pencil(:digit(0, 0, 0))])
}

type Rounds = List<(Stroke, Stroke, Move)> where 2 <= it.size <= 4

test "after mostly pencil moves and then hints, the page shows what the rules say" (
  rounds: Rounds,
) {
  set_time_limit(120s)
  moves = rounds.flat_map(((one, other, move)) => [Move.pencil(one), :pencil(other), move])
  play(moves + List.filled(3, Move.pencil(:follow_hint)))
}

// Reaches that are picked at random mostly clash, so some are the answer's.
type Ends = List<(Line, Line)?> where it.size == 3

test "as reaches are inked, undone and redone, the page shows what the rules say" (
  ends: Ends,
  before: Move,
  after: Move,
) {
  set_time_limit(120s)
  reaches = List.filled_by(3, doll => {
    (x, y) = ends[doll].map(it => (Int(it.0), Int(it.1))) else far_corners[doll]
    Move.pencil(:reach(doll, x, y))
  })

  play(reaches + [before, :ink, :undo, :redo, after, :ink, :undo])
}
