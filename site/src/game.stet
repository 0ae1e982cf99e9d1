// One puzzle as it's being played.
import ./board { Board, Refusal }
import ./grid { Outline }
import ./nesting
import ./puzzle { Puzzle }

pub helper game(puzzle: Puzzle, on.solve) {
  pub var board = Board(puzzle)
  pub live is_solved = nesting.is_solved(@board)

  // Why the latest outline wasn't drawn. It's forgotten at the next move.
  pub var refusal: Refusal? = none

  pub fn draw(outline: Outline) {
    @refusal = none
    _ = @board.draw(outline) catch why { @refusal = why }
    if @is_solved { on.solve() }
  }

  pub fn erase(doll: Int) {
    @refusal = none
    @board.erase(doll)
  }
}
