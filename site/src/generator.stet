// Makes new puzzles. It invents a family, writes a depth in every free cell, and then rubs out as
// many as the solver can do without.
import random { Rng }
import ./board { Board }
import ./grid { Cell, Outline }
import ./nesting
import ./puzzle { Face, Number, Puzzle, Side, cells }
import ./solver

const most_children = 4
const most_households = 3

// `spare_numbers` are left in although they aren't needed, which makes a puzzle gentler.
pub data Recipe {
  side: Side,
  fewest_dolls: Int,
  most_dolls: Int,
  generations: Int,
  spare_numbers: Int,
}

// The same recipe and seed always give the same puzzle. This tries families until one suits, so it
// never returns if the recipe asks for more than its board can hold.
pub fn generate(recipe: Recipe, seed: Int) -> Puzzle {
  claim solver.solve(result) is not none
  claim solver.has_one_answer(result)

  var rng = random.new(seed)
  loop {
    var outlines = List<Outline>()
    whole_board = Outline { left: 0, top: 0, right: recipe.side - 1, bottom: recipe.side - 1 }
    fill(whole_board, edit outlines, edit rng)
    if not recipe.fewest_dolls <= outlines.size <= recipe.most_dolls { continue }
    family = with_faces(recipe.side, outlines, edit rng)
    if not is_lively(family, recipe) { continue }
    puzzle = thin_out(with_every_clue(family), recipe.spare_numbers, edit rng)
    if solver.solve(puzzle) is not none { return puzzle }
  }
}

// Stet promises that `float`, `below` and `shuffle` give the same numbers in every release, and
// doesn't promise that of its own `chance` and `between`.
fn chance(probability: F64, edit rng: Rng) -> Bool { rng.float() < probability }

fn between(low: Int, high: Int, edit rng: Rng) -> Int { low + rng.below(high - low + 1) }

// Either divides the room between two households, or puts one doll in it and fills her in turn.
fn fill(room: Outline, edit outlines: List<Outline>, edit rng: Rng) {
  if max(room.width(), room.height()) >= 4 and chance(0.5, edit rng) {
    (one, other) = divide(room, edit rng)
    fill(one, edit outlines, edit rng)
    fill(other, edit outlines, edit rng)
    return
  }

  (left, right) = trim(room.left, room.right, edit rng)
  (top, bottom) = trim(room.top, room.bottom, edit rng)
  outlines.push(Outline { left, top, right, bottom })
  if right - left >= 2 and bottom - top >= 2 and chance(0.9, edit rng) {
    inside = Outline { left: left + 1, top: top + 1, right: right - 1, bottom: bottom - 1 }
    fill(inside, edit outlines, edit rng)
  }
}

// Cuts across the longer side, and leaves a gap so that the two parts share no edge.
fn divide(room: Outline, edit rng: Rng) -> (Outline, Outline) {
  if room.width() >= room.height() {
    gap = between(room.left + 1, room.right - 1, edit rng)
    (Outline { ..room, right: gap - 1 }, Outline { ..room, left: gap + 1 })
  } else {
    gap = between(room.top + 1, room.bottom - 1, edit rng)
    (Outline { ..room, bottom: gap - 1 }, Outline { ..room, top: gap + 1 })
  }
}

// Takes a little off the ends of a span, so that dolls don't all line up with their parents.
fn trim(from: Int, to: Int, edit rng: Rng) -> (Int, Int) {
  start = if to - from >= 2 and chance(0.25, edit rng) { from + 1 } else { from }
  end = if to - start >= 2 and chance(0.25, edit rng) { to - 1 } else { to }
  (start, end)
}

// Puts a face in one corner of each outline. Their counts are left for later.
fn with_faces(side: Side, outlines: [Outline], edit rng: Rng) -> Board {
  var faces = List<Face>()
  for outline in outlines {
    column = if chance(0.5, edit rng) { outline.left } else { outline.right }
    row = if chance(0.5, edit rng) { outline.top } else { outline.bottom }
    faces.push(Face { cell: Cell { column, row }, children: 0 })
  }

  faces.sort_by(face => face.cell.reading_order())
  Board.of(Puzzle { side, faces, numbers: [] }, outlines)
}

// A family is worth solving if its tree is deep and branching, and few dolls are specks or slivers.
fn is_lively(family: Board, recipe: Recipe) -> Bool {
  faces = family.puzzle.faces
  broods = List.filled_by(faces.size, doll => nesting.children_of(family, doll).size)
  faces.any(face => nesting.depth_at(family, face.cell) >= recipe.generations)
    and 2 <= (broods.max() else 0) <= most_children
    and broods.count(brood => brood > 0) * 3 >= faces.size
    and faces.size - broods.sum() <= most_households
    and family.drawn().count(is_scrap) * 3 <= faces.size
}

fn is_scrap(outline: Outline) -> Bool {
  (short, long) = (min(outline.width(), outline.height()), max(outline.width(), outline.height()))
  long == 1 or long >= 5 * short
}

fn with_every_clue(family: Board) -> Puzzle {
  var puzzle = family.puzzle
  for doll, edit face in puzzle.faces { face.children = nesting.children_of(family, doll).size }
  free_cells = cells(puzzle.side).filter(cell => puzzle.doll_at(cell) is none)
  puzzle.numbers = free_cells.map(cell => Number { cell, depth: nesting.depth_at(family, cell) })
  puzzle
}

fn thin_out(take puzzle: Puzzle, spare_numbers: Int, edit rng: Rng) -> Puzzle {
  var trial_order = copy puzzle.numbers
  rng.shuffle(edit trial_order)
  var unneeded = List<Number>()
  for number in trial_order {
    puzzle.numbers.retain(other => other != number)
    if solver.solve(puzzle) is none { puzzle.numbers.push(number) } else { unneeded.push(number) }
  }

  unneeded.truncate(max(spare_numbers, 0))
  puzzle.numbers.append(unneeded)
  puzzle.numbers.sort_by(number => number.cell.reading_order())
  puzzle
}
