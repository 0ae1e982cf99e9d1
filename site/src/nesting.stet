// What a board's outlines add up to: how deep each cell is, who holds whom, and whether that
// agrees with the clues.
import ./board { Board }
import ./grid { Cell, Outline, encloses, nest_or_miss, nested_or_apart }

// How a count on the board compares with its clue.
pub type Tally = short | exact | over

pub fn tally(count: Int, clue: Int) -> Tally {
  claim (result == :exact) == (count == clue) and (result == :over) == (count > clue)

  if count < clue { :short } else if count == clue { :exact } else { :over }
}

// Returns the number of outlines around a cell.
pub fn depth_at(board: Board, cell: Cell) -> Int {
  claim result == board.outlines.count(drawn => is_around(drawn, cell))

  board.outlines.count(drawn => drawn is some(outline) and outline.covers(cell))
}

pub spec fn is_around(drawn: Outline?, cell: Cell) -> Bool {
  drawn is some(outline) and encloses(outline, cell.column, cell.row)
}

// Whether both dolls are drawn, and the first one's outline contains the second's.
pub spec fn holds(board: Board, outer: Int, inner: Int) -> Bool {
  outer != inner
    and board.outlines.get(outer) is some(some(around))
    and board.outlines.get(inner) is some(some(within))
    and around.contains(within)
}

spec fn area_of(board: Board, doll: Int) -> Int {
  if board.outlines.get(doll) is some(some(outline)) { outline.area() } else { 0 }
}

pub spec fn is_smallest_holder(board: Board, parent: Int, doll: Int) -> Bool {
  holds(board, parent, doll) and every other in 0..board.outlines.size {
    if other != parent and holds(board, other, doll) {
      area_of(board, parent) < area_of(board, other)
    }
  }
}

// Returns the doll with the smallest outline that contains this doll's, if there's any.
pub fn parent_of(board: Board, doll: Int) -> Int? {
  require 0 <= doll < board.outlines.size
  claim never panics
  claim terminates
  claim (result is none) == every other in 0..board.outlines.size { not holds(board, other, doll) }
  claim if result is some(parent) { is_smallest_holder(board, parent, doll) }

  // No generation is skipped: whoever else holds the doll holds her parent too.
  claim if result is some(parent) {
    every other in 0..board.outlines.size {
      if other != parent and holds(board, other, doll) { holds(board, other, parent) }
    }
  }

  // A parent is larger than her child, so nobody can be her own ancestor.
  claim if result is some(parent) { area_of(board, parent) > area_of(board, doll) }

  proof all_nested_or_apart(board)
  own = try board.outlines[doll]
  var parent: Int? = none
  var closest_left = -1
  for other, drawn in board.outlines {
    invariant if parent is some(best) {
      holds(board, best, doll) and board.outlines[best]?.left == closest_left
    } else {
      closest_left == -1
    }

    invariant every seen in 0..other {
      if holds(board, seen, doll) {
        parent is some(best) and (seen == best or holds(board, seen, best))
      }
    }

    // The outlines around a doll are nested, so the smallest is the one whose left side is closest.
    if drawn is some(outline) and outline.surrounds(own) and outline.left > closest_left {
      parent = other
      closest_left = outline.left
    }
  }

  parent
}

pub proof fn all_nested_or_apart(board: Board) {
  claim every i, one in board.outlines {
    every j, other in board.outlines {
      if i != j and one is some(a) and other is some(b) { nest_or_miss(a, b) }
    }
  }

  prove every a: Outline, b: Outline {
    grid.cross(a, b) or grid.share_an_edge(a, b) or nest_or_miss(a, b)
  } by {
    nested_or_apart(a, b)
  }
}

// Lists the dolls that are directly inside this one.
pub fn children_of(board: Board, doll: Int) -> List<Int> {
  claim result
    == range_list(0, board.outlines.size).filter(child => is_smallest_holder(board, doll, child))

  var children = List<Int>()
  for child in 0..board.outlines.size {
    if parent_of(board, child) == doll { children.push(child) }
  }

  children
}

// Lists the drawn dolls with their outlines, so that each comes after all those that hold her.
pub fn outermost_first(board: Board) -> List<(Int, Outline)> {
  claim every doll: Int, outline: Outline {
    result.has((doll, outline)) == (board.outlines.get(doll) == some(some(outline)))
  }

  claim every later in 0..result.size {
    every earlier in 0..later {
      result[later].0 != result[earlier].0 and not holds(board, result[later].0, result[earlier].0)
    }
  }

  proof all_nested_or_apart(board)
  var drawn = List<(Int, Outline)>()
  for doll, entry in board.outlines {
    invariant drawn.all_distinct(it => it.0)

    if entry is some(outline) { drawn.push((doll, outline)) }
  }

  in_order = drawn.sorted_by(((_, outline)) => -outline.area())
  prove every it in in_order { board.outlines.get(it.0) == some(some(it.1)) }
  prove every later in 0..in_order.size {
    every earlier in 0..later { not in_order[later].1.surrounds(in_order[earlier].1) }
  }

  in_order
}

pub fn is_solved(board: Board) -> Bool {
  claim result == meets_the_clues(board)

  if board.outlines.any(drawn => drawn is none) { return false }
  for doll, face in board.puzzle.faces {
    if children_of(board, doll).size != face.children { return false }
  }

  board.puzzle.numbers.all(number => depth_at(board, number.cell) == number.depth)
}

// Every doll is drawn, and every number and face is exact.
pub spec fn meets_the_clues(board: Board) -> Bool {
  (every drawn in board.outlines { drawn is not none })
    and (every number in board.puzzle.numbers {
      number.depth == board.outlines.count(drawn => is_around(drawn, number.cell))
    })
    and (every doll, face in board.puzzle.faces { face.children == child_count(board, doll) })
}

pub spec fn child_count(board: Board, doll: Int) -> Int {
  range_list(0, board.outlines.size).count(child => is_smallest_holder(board, doll, child))
}
