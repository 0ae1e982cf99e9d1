import ./catalog
import ./helpers { box, sample, sample_answer }
import ./model
import ./nesting

test "a wrong outline is pointed out, even if no clue objects to it yet" {
  expect hint(Board.of(sample(), [box(0, 0, 6, 5), box(5, 3, 5, 4)])) == :mistake(3)
}

test "a hint names the clues that settle its doll" {
  // With her mother drawn, Vera has to reach the 2, and stop short of the 1 below it.
  board = Board.of(catalog.shelf[0].puzzle, [box(0, 0, 4, 4)])
  :forced(doll, outline, reasons) =
    (hint(board) else panic("there's a hint")) else panic("it's right")
  expect doll == 1 and outline == box(1, 1, 3, 2)
  expect Set.of(reasons) == Set.of([Reason.number(0), Reason.number(1), Reason.doll(0)])
}

test "a solved board has no hint" { expect hint(Board.of(sample(), sample_answer())) is none }

test "hints alone solve every puzzle on the shelf, one doll at a time" {
  var board = Board(catalog.shelf[each(0..24)].puzzle)
  for _ in board.dolls() {
    some(:forced(doll, outline, _)) = hint(board) else panic("there's a next step")
    expect board.outlines[doll] is none
    expect board.draw(outline) == doll
  }

  expect nesting.is_solved(board)
}

const answers: List<Board> =
  catalog.shelf.map(level => { solver.solve(level.puzzle) else panic("it can be solved") })

type ShelfIndex = Int where 0 <= it < 24

test "whichever dolls are already right, there's a hint until none is left" (
  index: ShelfIndex,
  is_drawn: [Bool; 14],
) {
  set_time_limit(120s)
  var board = answers[index]
  for doll in board.dolls() {
    if not is_drawn[doll] { board.erase(doll) }
  }

  expect (hint(board) is some(:forced(_, _, _))) == (board != answers[index])
}

test "a wrong outline is always pointed out" {
  answer = answers[each(0..24)]
  for doll, face in answer.puzzle.faces {
    speck = Outline.between(face.cell, face.cell)
    if answer.outlines[doll] == speck { continue }
    expect hint(Board.of(answer.puzzle, answer.drawn() + [speck])) == :mistake(doll)
  }
}

test "with the numbers that aren't ringed rubbed out, a hint's doll still has just one outline" {
  set_time_limit(120s)

  // With so few numbers, the exhaustive search takes too long on the larger boards.
  var board = Board(catalog.shelf[each(0..12)].puzzle)
  while hint(board) is some(:forced(doll, outline, reasons)) {
    ringed = reasons.filter_map(it => if it is :number(index) {
      some(board.puzzle.numbers[index])
    } else {
      none
    })

    possible = model.answers_from(Puzzle { ..board.puzzle, numbers: ringed }, board.outlines)
    expect Set.of(possible.map(it => it[doll])) == Set.of([outline])
    _ = board.draw(outline)
  }
}
