// Solves a puzzle as a person would, by ruling outlines out and never guessing. An outline is only
// ruled out if it can't be in any answer, so a puzzle that's solved this way has no other answer.
import ./board { Board }
import ./grid { Cell, Outline, clash }
import ./nesting { holds, is_smallest_holder }
import ./puzzle { Puzzle, cells }

part proofs/solver

pub spec fn is_answer(board: Board, puzzle: Puzzle) -> Bool {
  board.puzzle == puzzle and nesting.meets_the_clues(board)
}

// Whether this board is an answer to the puzzle, and no other board is.
pub spec fn is_only_answer(board: Board, puzzle: Puzzle) -> Bool {
  every other: Board { is_answer(other, puzzle) == (other == board) }
}

pub spec fn has_one_answer(puzzle: Puzzle) -> Bool {
  any answer: Board { is_only_answer(answer, puzzle) }
}

// Whether each doll's outline on this board is among her options.
pub spec fn allow(options: [List<Outline>], board: Board) -> Bool {
  options.size == board.outlines.size
    and every doll, drawn in board.outlines { drawn is some(hers) and options[doll].has(hers) }
}

// A clue that can rule out an outline, given by its index in the puzzle.
pub type Reason = number(Int) | doll(Int)

// The fewest and the most outlines that could be around a cell.
data Bounds { least: Int, most: Int }

// The outlines that each doll could still have.
pub type Options {
  pub readonly outlines: List<List<Outline>>,
  // For each number, what each doll could add to its depth, and then what they all could.
  shares: List<List<Bounds>>,
  totals: List<Bounds>,
}

pub fn Options.new(puzzle: Puzzle, take outlines: List<List<Outline>>) -> Options {
  claim result.outlines == old outlines and result.is_for(puzzle)

  shares = puzzle.numbers.map(number => outlines.map(hers => Bounds {
    least: if hers.all(outline => outline.covers(number.cell)) { 1 } else { 0 },
    most: if hers.any(outline => outline.covers(number.cell)) { 1 } else { 0 },
  }))

  totals =
    shares.map(row => Bounds { least: row.sum(it => it.least), most: row.sum(it => it.most) })
  Options { outlines, shares, totals }
}

// Whether the shares and totals are those of this puzzle's numbers.
pub spec fn Options.is_for(self, puzzle: Puzzle) -> Bool {
  opaque
  @shares.size == puzzle.numbers.size
    and @totals.size == puzzle.numbers.size
    and every index, number in puzzle.numbers {
      @totals[index].least == @outlines.sum(hers => must_cover(hers, number.cell))
        and @totals[index].most == @outlines.sum(hers => may_cover(hers, number.cell))
        and @shares[index].size == @outlines.size
        and every doll, hers in @outlines {
          @shares[index][doll].least == must_cover(hers, number.cell)
            and @shares[index][doll].most == may_cover(hers, number.cell)
        }
    }
}

spec fn must_cover(hers: [Outline], cell: Cell) -> Int {
  Int(every it in hers { it.covers(cell) })
}

spec fn may_cover(hers: [Outline], cell: Cell) -> Int {
  Int(any it in hers { it.covers(cell) })
}

// Whether a doll could have this outline, going by the faces alone.
pub spec fn is_candidate(puzzle: Puzzle, doll: Int, outline: Outline) -> Bool {
  puzzle.faces.get(doll) is some(face)
    and outline.has_corner(face.cell)
    and puzzle.has_room_for(outline)
    and is_balanced(puzzle, doll, outline)
}

pub fn candidates(puzzle: Puzzle, doll: Int) -> List<Outline> {
  require 0 <= doll < puzzle.faces.size
  claim every hers: Outline {
    if is_candidate(puzzle, doll, hers) { result.has(hers) }
  }

  claim every answer: Board {
    if is_answer(answer, puzzle) and answer.outlines[doll] is some(hers) { result.has(hers) }
  }

  corner = puzzle.faces[doll].cell
  outlines = cells(puzzle.side).map(cell => Outline.between(corner, cell))
  prove every hers: Outline {
    if is_candidate(puzzle, doll, hers) { outlines.has(hers) }
  } by {
    prove Outline.between(corner, hers.opposite_corner(corner)) == hers
      and cells(puzzle.side).has(hers.opposite_corner(corner))
  }

  prove every answer: Board {
    if is_answer(answer, puzzle) and answer.outlines[doll] is some(hers) {
      is_candidate(puzzle, doll, hers)
    }
  } by {
    faces_add_up(answer, doll)
  }

  outlines.filter(outline => suits_the_faces(puzzle, doll, outline))
}

// Every face inside an outline is the child of the doll herself or of another face inside it, so
// their counts have to add up. No face can be on the rim, where there's no room for her outline.
fn suits_the_faces(puzzle: Puzzle, doll: Int, outline: Outline) -> Bool {
  require 0 <= doll < puzzle.faces.size
  claim result == is_balanced(puzzle, doll, outline)

  var unfilled = puzzle.faces[doll].children
  for other, face in puzzle.faces {
    if other == doll or not outline.covers(face.cell) { continue }
    if not outline.surrounds(Outline.between(face.cell, face.cell)) { return false }
    unfilled += face.children - 1
  }

  unfilled == 0
}

pub fn reasons(puzzle: Puzzle) -> List<Reason> {
  List.filled_by(puzzle.numbers.size, index => Reason.number(index))
    + List.filled_by(puzzle.faces.size, index => Reason.doll(index))
}

// Whether this clue shows that the doll can't have this outline, whatever the others have.
pub fn Options.rules_out(
  self,
  puzzle: Puzzle,
  reason: Reason,
  doll: Int,
  outline: Outline,
) -> Bool {
  proved require @is_for(puzzle) and 0 <= doll < @outlines.size
  claim result == excludes(@outlines, puzzle, reason, doll, outline)

  match reason {
    :number(index) => {
      number = puzzle.numbers[index]
      from_others = number.depth - (if outline.covers(number.cell) { 1 } else { 0 })
      (total, hers) = (@totals[index], @shares[index][doll])
      not (total.least - hers.least <= from_others <= total.most - hers.most)
    }
    :doll(other) => other != doll and @outlines[other].all(it => clash(outline, it) is not none)
  }
}

// A number excludes an outline if the other dolls can't make up the rest of its depth. A doll
// excludes one that clashes with all of her own.
pub spec fn excludes(
  options: [List<Outline>],
  puzzle: Puzzle,
  reason: Reason,
  doll: Int,
  outline: Outline,
) -> Bool {
  opaque
  hers = options.get(doll) else return false
  match reason {
    :number(index) => {
      number = puzzle.numbers.get(index) else return false
      least = options.sum(it => must_cover(it, number.cell)) - must_cover(hers, number.cell)
      most = options.sum(it => may_cover(it, number.cell)) - may_cover(hers, number.cell)
      not least <= number.depth - Int(outline.covers(number.cell)) <= most
    }
    :doll(other) => other != doll
      and options.get(other) is some(theirs)
      and every it in theirs { grid.cross(outline, it) or grid.share_an_edge(outline, it) }
  }
}

// Whether each doll's outlines in `fewer` are among hers in `more`.
pub spec fn are_among(fewer: [List<Outline>], more: [List<Outline>]) -> Bool {
  fewer.size == more.size and every doll, hers in fewer {
    every outline in hers { more[doll].has(outline) }
  }
}

// Whether this clue can't rule out any of these options.
pub spec fn is_spent(clue: Reason, options: [List<Outline>], puzzle: Puzzle) -> Bool {
  every doll, hers in options {
    every outline in hers { not excludes(options, puzzle, clue, doll, outline) }
  }
}

// Drops every outline that one of the clues rules out. Returns false if there were none.
pub fn Options.narrow(edit self, puzzle: Puzzle, clues: [Reason]) -> Bool {
  proved require @is_for(puzzle)
  claim @is_for(puzzle) and @outlines.size == (old @outlines).size
  claim every answer: Board {
    if is_answer(answer, puzzle) and allow(old @outlines, answer) { allow(@outlines, answer) }
  }

  // It only drops what anyone would, who went on using those clues until they were spent.
  claim every left: List<List<Outline>> {
    if are_among(left, old @outlines) and every clue in clues { is_spent(clue, left, puzzle) } {
      are_among(left, @outlines)
    }
  }

  narrowed = List.filled_by(@outlines.size, doll => @outlines[doll].filter(outline => {
    not clues.any(reason => @rules_out(puzzle, reason, doll, outline))
  }))

  proof answers_survive(@outlines, narrowed, puzzle, clues)
  proof leftovers_survive(@outlines, narrowed, puzzle, clues)

  if narrowed == @outlines { return false }
  self = Options(puzzle, narrowed)
  true
}

// Returns the puzzle's only answer. It's none if there are none or several, or if finding it would
// take a guess.
pub fn solve(puzzle: Puzzle) -> Board? {
  claim if result is some(answer) { is_only_answer(answer, puzzle) }

  var options = Options(puzzle, List.filled_by(puzzle.faces.size, doll => candidates(puzzle, doll)))
  clues = reasons(puzzle)
  while options.narrow(puzzle, clues) {
    invariant every answer: Board {
      if is_answer(answer, puzzle) { allow(options.outlines, answer) }
    }
  }

  if options.outlines.any(hers => hers.size != 1) { return none }
  answer = Board.of(puzzle, options.outlines.map(hers => hers[0]))
  if nesting.is_solved(answer) { answer } else { none }
}
