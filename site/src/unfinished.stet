// What Puzzles says of the boards that have been left unfinished.
import ./board { Board }
import ./nesting

pub data Count { drawn: Int, dolls: Int }

// Only a board that has an outline, and isn't solved now, has a count.
pub fn count(board: Board) -> Count? {
  spec drawn = board.outlines.count(it => it is not none)
  claim (result is not none) == (drawn > 0 and not nesting.meets_the_clues(board))
  claim if result is some(it) { it.drawn == drawn and it.dolls == board.puzzle.faces.size }

  if board.drawn().is_empty() or nesting.is_solved(board) { return none }
  Count { drawn: board.drawn().size, dolls: board.outlines.size }
}
