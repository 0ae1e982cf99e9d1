// A puzzle with the outlines that have been drawn on it, and the rules for which ones can be drawn.
// nesting.stet has the rules for what they add up to, and sheet.stet has the pencil's.
import ./grid { Cell, Clash, Outline, clash, cross, share_an_edge }
import ./puzzle { Puzzle }

// What keeps an outline off the board.
pub type BrokenRule = off_the_board | no_face | two_faces | clashes(how: Clash, doll: Int)

// `outlines` has an entry for each face, which is none until her doll is drawn.
pub type Board { pub readonly puzzle: Puzzle, pub readonly outlines: List<Outline?> }
  claim @outlines.size == @puzzle.faces.size
  // Outlines never cross or share an edge.
  claim every i, one in @outlines {
    every j, other in @outlines { i == j or keep_apart(one, other) }
  }
  // Each outline is on the board, with her own face in a corner, and nobody else's.
  claim every doll, drawn in @outlines {
    if drawn is some(outline) {
      @puzzle.has_room_for(outline) and is_only_face(@puzzle, outline, doll)
    }
  }

spec fn keep_apart(one: Outline?, other: Outline?) -> Bool {
  a = one else return true
  b = other else return true
  not cross(a, b) and not share_an_edge(a, b)
}

pub fn Board.new(puzzle: Puzzle) -> Board {
  claim result.puzzle == puzzle and every drawn in result.outlines { drawn is none }

  Board { puzzle, outlines: List<Outline?>.filled(puzzle.faces.size, none) }
}

// Draws the outlines that the rules allow, and leaves out any that they don't.
pub fn Board.of(puzzle: Puzzle, outlines: [Outline]) -> Board {
  claim result.puzzle == puzzle
  claim every drawn in result.outlines {
    if drawn is some(outline) { outlines.has(outline) }
  }

  // Outlines that came from one board all go back to their own dolls, in whatever order they come.
  claim every source: Board {
    if source.puzzle == puzzle and all_come_from(source, outlines) {
      has_just(result, source, outlines)
    }
  }

  var board = Board(puzzle)
  for at, outline in outlines {
    invariant every source: Board {
      if source.puzzle == puzzle and all_come_from(source, outlines) {
        has_just(board, source, outlines[..at])
      }
    }

    _ = board.draw(outline) catch _ { continue }
  }

  board
}

spec fn all_come_from(source: Board, outlines: [Outline]) -> Bool {
  every outline in outlines { source.outlines.has(outline) }
}

// Whether a board has those of the source's outlines that are in the list, and no others.
spec fn has_just(board: Board, source: Board, outlines: [Outline]) -> Bool {
  every doll, drawn in source.outlines {
    board.outlines.get(doll)
      == some(if drawn is some(outline) and outlines.has(outline) { drawn } else { none })
  }
}

// The page keeps only a board's outlines, and draws them again after every move.
pub proof fn comes_back(board: Board) { claim Board.of(board.puzzle, board.drawn()) == board }

pub fn Board.dolls(self) -> List<Int> {
  claim result == range_list(0, @outlines.size)

  List.filled_by(@outlines.size, doll => doll)
}

// Returns the corner of a drawn doll that's across from her face.
pub fn Board.far_corner(self, doll: Int) -> Cell? {
  (try @outlines[doll]).opposite_corner(@puzzle.faces[doll].cell)
}

// Returns the doll whose face is in this cell, if she's drawn.
pub fn Board.drawn_at(self, cell: Cell) -> Int? {
  doll = try @puzzle.doll_at(cell)
  if @outlines[doll] is none { none } else { doll }
}

// Returns the doll whose face is in this cell, if she's asleep.
pub fn Board.sleeper_at(self, cell: Cell) -> Int? {
  if @drawn_at(cell) is none { @puzzle.doll_at(cell) } else { none }
}

pub fn Board.drawn(self) -> List<Outline> {
  claim every outline: Outline { result.has(outline) == @outlines.has(outline) }

  @outlines.filter_map(outline => outline)
}

// Returns the doll whose face is in a corner of the outline.
fn owner(puzzle: Puzzle, outline: Outline) -> Int {
  claim succeeds == any doll in 0..puzzle.faces.size { is_only_face(puzzle, outline, doll) }
  claim if succeeds {
    0 <= result < puzzle.faces.size and is_only_face(puzzle, outline, result)
  }

  first =
    puzzle.faces.find_where(face => outline.has_corner(face.cell)) else fail BrokenRule.no_face
  last = puzzle.faces.find_last_where(face => outline.has_corner(face.cell))
  if last != first { fail BrokenRule.two_faces }
  first
}

spec fn is_only_face(puzzle: Puzzle, outline: Outline, doll: Int) -> Bool {
  every i, face in puzzle.faces { outline.has_corner(face.cell) == (i == doll) }
}

// An outline is allowed if it's on the board, has just one face in its corners, and keeps apart
// from the other dolls' outlines.
spec fn allows(board: Board, outline: Outline, doll: Int) -> Bool {
  board.puzzle.has_room_for(outline)
    and is_only_face(board.puzzle, outline, doll)
    and every other, drawn in board.outlines { other == doll or keep_apart(outline, drawn) }
}

pub spec fn is_true_of(board: Board, outline: Outline, why: BrokenRule) -> Bool {
  spec faces = board.puzzle.faces
  match why {
    :off_the_board => not board.puzzle.has_room_for(outline)
    :no_face => every face in faces { not outline.has_corner(face.cell) }
    :two_faces => any i, one in faces {
      any j, other in faces {
        i != j and outline.has_corner(one.cell) and outline.has_corner(other.cell)
      }
    }
    :clashes(how, doll) => board.outlines.get(doll) is some(some(theirs))
      and not outline.has_corner(faces[doll].cell)
      and if how == :crossing { cross(outline, theirs) } else { share_an_edge(outline, theirs) }
  }
}

// Returns the doll who would get this outline, or fails with the reason that nobody can have it.
pub fn Board.check(self, outline: Outline) -> Int {
  claim succeeds == any doll in 0..@outlines.size { allows(self, outline, doll) }
  claim if succeeds {
    0 <= result < @outlines.size and allows(self, outline, result)
  }

  claim if fails why { is_true_of(self, outline, why) }

  if not @puzzle.has_room_for(outline) { fail BrokenRule.off_the_board }
  doll = owner(@puzzle, outline)
  for other, drawn in @outlines {
    if other != doll and drawn is some(theirs) and clash(outline, theirs) is some(how) {
      fail BrokenRule.clashes(how, other)
    }
  }

  doll
}

// Gives the outline to the doll whose face is in its corner, in place of any that she had.
pub fn Board.draw(edit self, outline: Outline) -> Int {
  claim succeeds == any doll in 0..@outlines.size { allows(old self, outline, doll) }
  claim if fails { identical(self, old self) } else { @outlines[result] == outline }
  claim if succeeds { only_changes(old self, self, result) }
  claim if fails why { is_true_of(self, outline, why) }

  doll = @check(outline)
  @outlines[doll] = outline
  doll
}

pub fn Board.erase(edit self, doll: Int) {
  require 0 <= doll < @outlines.size
  claim @outlines[doll] is none and only_changes(old self, self, doll)

  @outlines[doll] = none
}

spec fn only_changes(before: Board, after: Board, doll: Int) -> Bool {
  after.puzzle == before.puzzle
    and every other, drawn in before.outlines { other == doll or after.outlines[other] == drawn }
}
