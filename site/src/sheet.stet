// A board with the player's pencil marks on it. The marks lie on top of the board, which knows
// nothing of them, so they can't affect its rules.
import json { Json }
import ./board { Board, BrokenRule, is_true_of }
import ./grid { Cell, Outline }
import ./nesting { meets_the_clues }
import ./puzzle { Puzzle }

// A reach is kept at its doll's face, and a depth at a cell with no clue, so no cell has two marks.
pub type Mark = reach(end: Cell) | depth(dolls: Int)
Mark is Json

// A mark, with the cell that it's kept at.
pub data PlacedMark { cell: Cell, mark: Mark }
PlacedMark is Json

// What the pencil can do at a cell.
pub type Stroke = reach_to(end: Cell) | write(depth: Int) | count_on | rub_out

// Why a move wasn't made, or was only made in part.
pub type Refusal =
  | outline(BrokenRule)
  | not_a_face
  | already_drawn(doll: Int)
  | not_inked(first: UninkedReach, reaches: Int)

// A doll whose reach couldn't be inked, and the rule that it would have broken.
pub data UninkedReach { doll: Int, why: BrokenRule }

pub type Sheet { pub readonly board: Board, pub readonly marks: Map<Cell, Mark> }
  claim every cell, mark in @marks { belongs(@board.puzzle, cell, mark) }

spec fn belongs(puzzle: Puzzle, cell: Cell, mark: Mark) -> Bool {
  spec has_face = any face in puzzle.faces { face.cell == cell }
  spec has_number = any number in puzzle.numbers { number.cell == cell }
  cell.column < puzzle.side and cell.row < puzzle.side and match mark {
    :reach(end) => has_face and end != cell and end.column < puzzle.side and end.row < puzzle.side
    :depth(dolls) => not has_face and not has_number and 0 <= 2 * dolls <= puzzle.side + 1
  }
}

fn deepest(puzzle: Puzzle) -> Int { puzzle.side.ceil_div(2) }

fn fits(puzzle: Puzzle, cell: Cell, mark: Mark) -> Bool {
  claim result == belongs(puzzle, cell, mark)

  has_face = puzzle.doll_at(cell) is not none
  match mark {
    :reach(end) => has_face and end != cell and puzzle.has_room_for(Outline.between(cell, end))
    :depth(dolls) => not has_face
      and not puzzle.numbers.any(number => number.cell == cell)
      and puzzle.has_room_for(Outline.between(cell, cell))
      and 0 <= dolls <= deepest(puzzle)
  }
}

pub fn Sheet.new(board: Board) -> Sheet { Sheet { board, marks: Map() } }

// Makes the marks that the pencil could have made, and leaves out any others.
pub fn Sheet.of(board: Board, placed_marks: [PlacedMark]) -> Sheet {
  claim result.board == board
  claim every cell, mark in result.marks { placed_marks.has(PlacedMark { cell, mark }) }
  claim every placed in placed_marks {
    if belongs(board.puzzle, placed.cell, placed.mark) { result.marks.has(placed.cell) }
  }

  var marks = Map<Cell, Mark>()
  for placed in placed_marks {
    if fits(board.puzzle, placed.cell, placed.mark) { marks[placed.cell] = placed.mark }
  }

  Sheet { board, marks }
}

pub fn Sheet.placed_marks(self) -> List<PlacedMark> {
  claim every placed: PlacedMark {
    result.has(placed) == (@marks.get(placed.cell) == placed.mark)
  }

  claim result.all_distinct(placed => placed.cell)

  @marks.map((cell, mark) => PlacedMark { cell, mark })
}

pub fn Sheet.is_blank(self) -> Bool { @board.drawn().is_empty() and @marks.is_empty() }

spec fn is_drawn_face(board: Board, cell: Cell) -> Bool {
  board.puzzle.doll_at(cell) is some(doll) and board.outlines.get(doll) is some(some(_))
}

// A solved board hides all its marks, and a drawn doll hides her reach.
pub spec fn Sheet.shows(self, placed: PlacedMark) -> Bool {
  @marks.get(placed.cell) == placed.mark
    and not meets_the_clues(@board)
    and not (placed.mark is :reach(_) and is_drawn_face(@board, placed.cell))
}

pub fn Sheet.visible(self) -> List<PlacedMark> {
  claim every placed: PlacedMark { result.has(placed) == @shows(placed) }
  claim result.all_distinct(placed => placed.cell)

  if nesting.is_solved(@board) { return [] }
  @placed_marks().filter(placed => @board.drawn_at(placed.cell) is none)
}

spec fn Sheet.shows_reach(self, doll: Int, reach: Outline) -> Bool {
  face = @board.puzzle.faces.get(doll) else return false
  some(:reach(end)) = @marks.get(face.cell) else return false
  @board.puzzle.doll_at(face.cell) == doll
    and @shows(PlacedMark { cell: face.cell, mark: :reach(end) })
    and reach == Outline.between(face.cell, end)
}

// Lists the reaches that are showing, each with its doll.
pub fn Sheet.visible_reaches(self) -> List<(Int, Outline)> {
  claim every doll: Int, reach: Outline { result.has((doll, reach)) == @shows_reach(doll, reach) }
  claim result.all_distinct(it => it.0)

  @visible().filter_map(placed => {
    :reach(end) = placed.mark else return none
    (try @board.puzzle.doll_at(placed.cell), Outline.between(placed.cell, end))
  })
}

// Draws each reach that's showing as if by hand, in the faces' order, and returns those refused.
pub fn Sheet.ink(edit self) -> List<UninkedReach> {
  spec before = old self
  claim @marks == before.marks and @board.puzzle == before.board.puzzle

  // It never changes a doll who's drawn, and gives nobody an outline but her own reach.
  claim adds_only_reaches(before, @board)

  // Every reach that was showing is inked or reported.
  claim every doll: Int, reach: Outline {
    if before.shows_reach(doll, reach) {
      @board.outlines[doll] == reach or result.any(left_out => left_out.doll == doll)
    }
  }

  // One that's reported is still in pencil, and does break that rule on the board as it's left.
  claim every left_out in result { is_left_out(left_out, before, @board) }

  var uninked = List<UninkedReach>()
  reaches = @visible_reaches().sorted_by(it => it.0)
  prove every (her, hers) in reaches { before.shows_reach(her, hers) }
  for at, (doll, reach) in reaches {
    // Each doll comes up once, so those still to come are asleep and haven't been reported.
    invariant every later in at..reaches.size {
      @board.outlines[reaches[later].0] is none
        and every left_out in uninked { left_out.doll != reaches[later].0 }
    }

    invariant every (her, hers) in reaches[..at] {
      @board.outlines[her] == hers or uninked.any(left_out => left_out.doll == her)
    }

    // Her own face is in a corner of her reach, so the board can't give it to another doll.
    prove before.shows_reach(doll, reach)
    _ = @board.draw(reach) catch why { uninked.push(UninkedReach { doll, why }) }
  }

  uninked
}

spec fn adds_only_reaches(before: Sheet, after: Board) -> Bool {
  every doll, was in before.board.outlines {
    after.outlines.get(doll) == some(was)
      or (was is none
        and after.outlines.get(doll) is some(some(hers))
        and before.shows_reach(doll, hers))
  }
}

spec fn is_left_out(left_out: UninkedReach, before: Sheet, after: Board) -> Bool {
  after.outlines.get(left_out.doll) is some(none) and any reach: Outline {
    before.shows_reach(left_out.doll, reach) and is_true_of(after, reach, left_out.why)
  }
}

// Puts other outlines under the same marks.
pub fn Sheet.with_board(self, board: Board) -> Sheet {
  require board.puzzle == @board.puzzle
  claim result.board == board and result.marks == @marks

  Sheet { board, marks: @marks }
}

pub fn Sheet.pencil(edit self, cell: Cell, stroke: Stroke) {
  spec was = (old @marks).get(cell)

  // It never changes an outline, another cell's mark, or a mark that's hidden.
  claim @board == old @board
  claim every other: Cell {
    other == cell or @marks.get(other) == (old @marks).get(other)
  }

  claim if was is some(mark) and not (old self).shows(PlacedMark { cell, mark }) {
    @marks.get(cell) == mark
  }

  claim fails == (not meets_the_clues(@board) and is_refused(@board, cell, stroke))
  claim if fails or meets_the_clues(@board) {
    identical(self, old self)
  } else {
    is_outcome(@marks.get(cell), was, @board.puzzle, cell, stroke)
  }

  if nesting.is_solved(@board) { return }
  if stroke is :reach_to(_) | :rub_out and @board.drawn_at(cell) is some(doll) {
    fail Refusal.already_drawn(doll)
  }

  if stroke is :reach_to(_) and @board.puzzle.doll_at(cell) is none { fail Refusal.not_a_face }
  wanted: Mark? = match stroke {
    :reach_to(end) => :reach(end)
    :write(depth) => :depth(depth)
    :count_on => next_depth(@board.puzzle, @marks.get(cell))
    :rub_out => none
  }

  if wanted is some(mark) {
    if fits(@board.puzzle, cell, mark) { @marks[cell] = mark }
  } else {
    _ = @marks.swap_remove(cell)
  }
}

fn next_depth(puzzle: Puzzle, mark: Mark?) -> Mark? {
  some(:depth(dolls)) = mark else return :depth(0)
  if dolls < deepest(puzzle) { :depth(dolls + 1) } else { none }
}

spec fn is_refused(board: Board, cell: Cell, stroke: Stroke) -> Bool {
  match stroke {
    :reach_to(_) => is_drawn_face(board, cell)
      or every face in board.puzzle.faces { face.cell != cell }
    :rub_out => is_drawn_face(board, cell)
    :write(_) | :count_on => false
  }
}

// Whether a stroke turns the mark that a cell had into the one that it has now.
spec fn is_outcome(now: Mark?, was: Mark?, puzzle: Puzzle, cell: Cell, stroke: Stroke) -> Bool {
  match stroke {
    :reach_to(end) => if belongs(puzzle, cell, :reach(end)) {
      now == :reach(end)
    } else {
      now == was
    }
    :write(it) => if belongs(puzzle, cell, :depth(it)) { now == :depth(it) } else { now == was }
    :count_on => match was {
      some(:depth(last)) if 2 * last >= puzzle.side => now is none
      some(:depth(last)) => now is some(:depth(next)) and next == last + 1
      else => if belongs(puzzle, cell, :depth(0)) { now == :depth(0) } else { now == was }
    }
    :rub_out => now is none
  }
}
