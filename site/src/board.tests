import ./helpers { at, box, sample, sample_answer }

test "an outline goes to the face in its corner, and replaces the one she had" {
  var board = Board(sample())
  expect board.draw(box(5, 1, 5, 3)) == 3
  expect board.draw(box(5, 3, 6, 4)) == 3
  expect board.drawn() == [box(5, 3, 6, 4)]
  board.erase(3)
  expect board.drawn().is_empty()
}

test "a refusal says why, and whose outline is in the way" {
  var board = Board.of(sample(), [box(1, 1, 3, 4)])
  expect board.draw(box(5, 3, 7, 3)) fails BrokenRule.off_the_board
  expect board.draw(box(5, 5, 6, 6)) fails BrokenRule.no_face
  expect board.draw(box(0, 0, 2, 2)) fails BrokenRule.two_faces
  expect board.draw(box(2, 2, 4, 2)) fails BrokenRule.clashes(:crossing, 1)
  expect board.draw(box(4, 3, 5, 3)) fails BrokenRule.clashes(:shared_edge, 1)
  expect board.drawn() == [box(1, 1, 3, 4)]
}

test "a board comes back from its outlines in any order, without those that break a rule" {
  expect Board.of(sample(), sample_answer().reversed()).drawn() == sample_answer()
  expect Board.of(sample(), [box(1, 1, 3, 4), box(2, 2, 4, 2)]).drawn() == [box(1, 1, 3, 4)]
}

test "a face is either a drawn doll's or a sleeping one's, and any other cell is neither" {
  board = Board.of(sample(), [box(1, 1, 3, 4)])
  cells = [at(1, 1), at(2, 2), at(3, 4)]
  expect cells.map(cell => board.drawn_at(cell)) == [some(1), none, none]
  expect cells.map(cell => board.sleeper_at(cell)) == [none, some(2), none]
}
