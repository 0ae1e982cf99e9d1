import ./helpers { at, box, sample, sample_answer }
import ./puzzle

fn parents(board: Board) -> List<Int?> {
  List.filled_by(board.outlines.size, doll => parent_of(board, doll))
}

test "a cell is as deep as the number of outlines around it" {
  board = Board.of(sample(), sample_answer())
  expect List.filled_by(7, column => depth_at(board, at(column, 3))) == [1, 2, 3, 2, 1, 2, 1]
  expect depth_at(board, at(3, 6)) == 0
}

test "a doll moves to a smaller parent when one is drawn, and back when she's erased" {
  var board = Board.of(sample(), [box(2, 2, 2, 3), box(0, 0, 6, 5)])
  expect parents(board) == [none, none, 0, none]
  _ = board.draw(box(1, 1, 3, 4))
  expect parents(board) == [none, 0, 1, none]
  expect children_of(board, 0) == [1] and children_of(board, 1) == [2]
  board.erase(1)
  expect parents(board) == [none, none, 0, none]
}

test "the answer solves the puzzle, but not with a doll missing or a number wrong" {
  var board = Board.of(sample(), sample_answer())
  expect is_solved(board)
  _ = board.draw(box(5, 3, 5, 3))
  expect not is_solved(board)
  board.erase(3)
  expect not is_solved(board)
}

test "a board isn't solved while a face disagrees, even if all the numbers agree" {
  childless = puzzle.parse("(0) . .\n. (0) .\n. . 1") else panic("it's a puzzle")
  expect not is_solved(Board.of(childless, [box(0, 0, 2, 2), box(1, 1, 1, 1)]))
}
