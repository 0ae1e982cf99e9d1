// Why the solver never rules out an outline that's in an answer.
part of solver

spec fn has_inside(puzzle: Puzzle, doll: Int, outline: Outline, other: Int) -> Bool {
  other != doll and puzzle.faces.get(other) is some(face) and outline.covers(face.cell)
}

// A face inside an outline fills one child's place, and asks for her own.
spec fn room_added(puzzle: Puzzle, doll: Int, outline: Outline, other: Int) -> Int {
  if has_inside(puzzle, doll, outline, other) { puzzle.faces[other].children - 1 } else { 0 }
}

spec fn is_balanced(puzzle: Puzzle, doll: Int, outline: Outline) -> Bool {
  puzzle.faces.get(doll) is some(own)
    and own.children
        + range_list(0, puzzle.faces.size).sum(other => room_added(puzzle, doll, outline, other))
      == 0
    and every other, face in puzzle.faces {
      if has_inside(puzzle, doll, outline, other) {
        outline.left < face.cell.column < outline.right
          and outline.top < face.cell.row < outline.bottom
      }
    }
}

// Whether `parent` is the child's parent, and is either this doll or inside her.
spec fn is_link(board: Board, doll: Int, parent: Int, child: Int) -> Bool {
  (parent == doll or holds(board, doll, parent)) and is_smallest_holder(board, parent, child)
}

spec fn links_from(board: Board, doll: Int, parent: Int) -> Int {
  if parent == doll or holds(board, doll, parent) { nesting.child_count(board, parent) } else { 0 }
}

// Counts the links inside a doll twice: once by their parents, and once by their children.
pub proof fn faces_add_up(answer: Board, doll: Int) {
  require nesting.meets_the_clues(answer) and 0 <= doll < answer.outlines.size
  claim answer.outlines[doll] is some(hers) and is_balanced(answer.puzzle, doll, hers)

  nesting.all_nested_or_apart(answer)
  spec puzzle = answer.puzzle
  spec dolls = range_list(0, answer.outlines.size)
  if answer.outlines[doll] is some(hers) {
    prove every other in dolls {
      has_inside(puzzle, doll, hers, other) == holds(answer, doll, other)
    }

    prove every parent in dolls {
      links_from(answer, doll, parent)
        == dolls.sum(child => Int(is_link(answer, doll, parent, child)))
    }

    prove every child in dolls {
      Int(holds(answer, doll, child))
        == dolls.sum(parent => Int(is_link(answer, doll, parent, child)))
    } by {
      has_one_link(answer, doll, child)
    }

    sum_by_rows_or_columns(
      dolls,
      dolls,
      (parent, child) => Int(is_link(answer, doll, parent, child)),
      parent => links_from(answer, doll, parent),
      child => Int(holds(answer, doll, child)),
    )
    prove every other in dolls {
      links_from(answer, doll, other) - Int(holds(answer, doll, other))
        == room_added(puzzle, doll, hers, other)
          + (if other == doll { puzzle.faces[doll].children } else { 0 })
    }

    prove dolls.sum(other => links_from(answer, doll, other) - Int(holds(answer, doll, other))) == 0
    sum_differs_at(
      dolls,
      doll,
      other => links_from(answer, doll, other) - Int(holds(answer, doll, other)),
      other => room_added(puzzle, doll, hers, other),
    )
  }
}

proof fn has_one_link(board: Board, doll: Int, child: Int) {
  require 0 <= child < board.outlines.size
  claim Int(holds(board, doll, child))
    == range_list(0, board.outlines.size).sum(parent => Int(is_link(board, doll, parent, child)))

  spec dolls = range_list(0, board.outlines.size)
  if holds(board, doll, child) and nesting.parent_of(board, child) is some(mother) {
    sum_differs_at(dolls, mother, parent => Int(is_link(board, doll, parent, child)), _ => 0)
  }
}

proof fn answers_survive(
  before: [List<Outline>],
  after: [List<Outline>],
  puzzle: Puzzle,
  clues: [Reason],
) {
  require after.size == before.size
  require every doll, hers in before {
    every outline in hers {
      after[doll].has(outline)
        or any reason in clues { excludes(before, puzzle, reason, doll, outline) }
    }
  }

  claim every answer: Board {
    if is_answer(answer, puzzle) and allow(before, answer) { allow(after, answer) }
  }

  no_answer_is_excluded(before, puzzle)
}

pub proof fn no_answer_is_excluded(options: [List<Outline>], puzzle: Puzzle) {
  claim every answer: Board, reason: Reason, doll: Int, outline: Outline {
    if is_answer(answer, puzzle)
        and allow(options, answer)
        and answer.outlines.get(doll) == some(some(outline)) {
      not excludes(options, puzzle, reason, doll, outline)
    }
  } by {
    if reason is :number(index) and puzzle.numbers.get(index) is some(number) {
      bounds_hold(options, answer, number.cell, doll)
    }
  }
}

// Leaving out any one doll, the rest add to a cell's depth no less than they must and no more than
// they may.
proof fn bounds_hold(options: [List<Outline>], board: Board, cell: Cell, doll: Int) {
  require allow(options, board) and 0 <= doll < options.size

  spec from_others = board.outlines.count(drawn => nesting.is_around(drawn, cell))
    - Int(nesting.is_around(board.outlines[doll], cell))
  claim options.sum(it => must_cover(it, cell)) - must_cover(options[doll], cell) <= from_others
  claim from_others <= options.sum(it => may_cover(it, cell)) - may_cover(options[doll], cell)
}

proof fn leftovers_survive(
  before: [List<Outline>],
  after: [List<Outline>],
  puzzle: Puzzle,
  clues: [Reason],
) {
  require after.size == before.size
  require every doll, hers in before {
    every outline in hers {
      after[doll].has(outline)
        or any reason in clues { excludes(before, puzzle, reason, doll, outline) }
    }
  }

  claim every left: List<List<Outline>> {
    if are_among(left, before) and every clue in clues { is_spent(clue, left, puzzle) } {
      are_among(left, after)
    }
  }

  stays_excluded(before, puzzle)
}

// What a clue rules out stays ruled out as the options get fewer.
proof fn stays_excluded(options: [List<Outline>], puzzle: Puzzle) {
  claim every left: List<List<Outline>>, reason: Reason, doll: Int, outline: Outline {
    if are_among(left, options) and excludes(options, puzzle, reason, doll, outline) {
      excludes(left, puzzle, reason, doll, outline)
    }
  } by {
    if reason is :number(index) and puzzle.numbers.get(index) is some(number) {
      bounds_tighten(options, left, number.cell, doll)
    }
  }
}

proof fn bounds_tighten(options: [List<Outline>], left: [List<Outline>], cell: Cell, doll: Int) {
  require are_among(left, options) and 0 <= doll < options.size
  claim options.sum(it => must_cover(it, cell)) - must_cover(options[doll], cell)
    <= left.sum(it => must_cover(it, cell)) - must_cover(left[doll], cell)
  claim left.sum(it => may_cover(it, cell)) - may_cover(left[doll], cell)
    <= options.sum(it => may_cover(it, cell)) - may_cover(options[doll], cell)
}
