import ./catalog { PuzzleId, Span }
import ./helpers { answer_to, at, box, depth, reach, sample, sample_answer }
import ./model
import ./nesting

test "a wrong outline is pointed out, even if no clue objects to it yet" {
  expect hint(Sheet(Board.of(sample(), [box(0, 0, 6, 5), box(5, 3, 5, 4)]))) == :mistake(3)
}

test "a hint names the clues that settle its doll" {
  // With her mother drawn, Vera has to reach the 2, and stop short of the 1 below it.
  board = Board.of(catalog.shelf[0].puzzle, [box(0, 0, 4, 4)])
  :forced(doll, outline, reasons) =
    (hint(Sheet(board)) else panic("there's a hint")) else panic("it's right")
  expect doll == 1 and outline == box(1, 1, 3, 2)
  expect Set.of(reasons) == Set.of([Reason.number(0), Reason.number(1), Reason.doll(0)])
}

test "a solved board has no hint" {
  expect hint(Sheet(Board.of(sample(), sample_answer()))) is none
}

test "hints alone solve every puzzle on the shelf, one doll at a time" {
  var board = Board(catalog.shelf[each(0..24)].puzzle)
  for _ in board.dolls() {
    some(:forced(doll, outline, _)) = hint(Sheet(board)) else panic("there's a next step")
    expect board.outlines[doll] is none
    expect board.draw(outline) == doll
  }

  expect nesting.is_solved(board)
}

const answers: List<Board> = catalog.shelf.map(level => answer_to(level.puzzle))

type ShelfIndex = Int where 0 <= it < 24

test "whichever dolls are already right, there's a hint until none is left" (
  index: ShelfIndex,
  is_drawn: [Bool; 14],
) {
  set_time_limit(120s)
  var board = answers[index]
  for doll in board.dolls() {
    if not is_drawn[doll] { board.erase(doll) }
  }

  expect (hint(Sheet(board)) is some(:forced(_, _, _))) == (board != answers[index])
}

test "a wrong outline is always pointed out" {
  answer = answers[each(0..24)]
  for doll, face in answer.puzzle.faces {
    speck = Outline.between(face.cell, face.cell)
    if answer.outlines[doll] == speck { continue }
    expect hint(Sheet(Board.of(answer.puzzle, answer.drawn() + [speck]))) == :mistake(doll)
  }
}

test "with the numbers that aren't ringed rubbed out, a hint's doll still has just one outline" {
  set_time_limit(120s)

  // With so few numbers, the exhaustive search takes too long on the larger boards.
  var board = Board(catalog.shelf[each(0..12)].puzzle)
  while hint(Sheet(board)) is some(:forced(doll, outline, reasons)) {
    ringed = reasons.filter_map(it => if it is :number(index) {
      some(board.puzzle.numbers[index])
    } else {
      none
    })

    possible = model.answers_from(Puzzle { ..board.puzzle, numbers: ringed }, board.outlines)
    expect Set.of(possible.map(it => it[doll])) == Set.of([outline])
    _ = board.draw(outline)
  }
}

// Whether the model's player finds the outline with no number or sleeping obstacle but these.
fn player_finds(rings: [Reason], board: Board, doll: Int, outline: Outline) -> Bool {
  numbers = rings.filter_map(it => if it is :number(index) {
    some(board.puzzle.numbers[index])
  } else {
    none
  })

  obstacles = board.dolls().filter(other => {
    other == doll or board.outlines[other] is not none or rings.has(:doll(other))
  })

  model.work_out(Puzzle { ..board.puzzle, numbers }, board.outlines, obstacles)[doll] == [outline]
}

fn expect_rings_are_enough(take board: Board) {
  while hint(Sheet(board)) is some(:forced(doll, outline, reasons)) {
    expect player_finds(reasons, board, doll, outline)
    expect Set.of(reasons).size == reasons.size and not reasons.has(:doll(doll))
    _ = board.draw(outline)
  }
}

test "a player needs no number that isn't ringed, and no unringed sleeping doll as an obstacle" {
  set_time_limit(120s)
  expect_rings_are_enough(Board(catalog.shelf[each(0..24)].puzzle))
}

type Seed = Int where 0 <= it < 1_000_000

test "a new family's rings are enough for a player, whichever dolls are already right" (
  seed: Seed,
  is_drawn: [Bool; 9],
) {
  set_time_limit(120s)
  span = if seed % 2 == 0 { Span.small } else { Span.medium }
  var board = answer_to(PuzzleId.fresh(span, seed).level().puzzle)
  for doll in board.dolls() {
    if not is_drawn[doll] { board.erase(doll) }
  }

  expect_rings_are_enough(board)
}

// For each puzzle on the shelf, this has the doll that each hint asks for and how many rings it
// has.
const shelf_hints: List<Text> = [
  "0:1 1:3",
  "1:3 2:1 0:4",
  "2:1 1:3 0:3",
  "0:2 1:1 2:2 3:3 4:3",
  "0:1 1:2 3:2 2:4",
  "0:0 2:1 1:3 3:4",
  "4:0 2:1 1:2 0:5 3:4",
  "5:0 1:1 3:3 4:3 2:3 0:4",
  "0:0 2:2 3:2 1:4 4:5 5:4",
  "0:1 4:4 5:3 2:3 3:4 1:3",
  "0:2 1:1 2:2 3:2 4:3",
  "1:2 2:3 6:2 0:2 3:2 4:2 5:3",
  "0:1 5:1 3:4 2:3 1:5 4:4",
  "0:2 5:1 6:1 1:3 3:3 2:4 4:2",
  "6:0 3:3 4:3 0:4 2:4 1:2 5:3",
  "7:0 6:2 3:2 2:3 1:6 4:2 5:3 0:4",
  "0:0 3:3 2:3 4:3 1:2 6:2 7:4 5:3",
  "7:0 0:3 4:1 2:2 1:3 5:2 3:6 6:4",
  "8:1 0:3 5:1 1:3 6:2 2:4 3:3 7:6 4:4",
  "0:0 5:2 3:1 2:2 1:3 4:3 8:3 7:6 6:3",
  "9:1 2:3 8:3 0:2 4:3 3:3 1:3 5:4 6:3 7:3",
  "3:3 6:1 7:1 1:3 0:1 2:3 5:4 8:7 4:3",
  "0:1 8:6 7:2 10:4 11:3 1:1 6:3 5:3 9:3 3:3 4:5 2:4",
  "1:3 10:2 0:2 6:3 8:1 9:1 2:3 7:3 3:3 5:3 4:4",
]

test "the shelf's hints keep their order, and gain no rings" {
  set_time_limit(120s)
  index = each(0..24)
  var board = Board(catalog.shelf[index].puzzle), given = List<Text>()
  while hint(Sheet(board)) is some(:forced(doll, outline, reasons)) {
    given.push("{doll}:{reasons.size}")
    _ = board.draw(outline)
  }

  expect given.join(" ") == shelf_hints[index]
}

test "wrong reaches come before wrong depths, each in reading order, and hidden ones are spared" {
  wrong = [
    reach(at(0, 0), at(0, 6)), reach(at(5, 3), at(4, 3)),
    depth(at(2, 0), 0), depth(at(6, 0), 2), depth(at(1, 6), 1),
  ]
  spared = [reach(at(1, 1), at(6, 6)), reach(at(2, 2), at(2, 3)), depth(at(1, 0), 1)]
  board = Board.of(sample(), [box(1, 1, 3, 4)])
  var sheet = Sheet.of(board, spared + wrong.reversed())
  for placed in wrong {
    expect hint(sheet) == :wrong_mark(placed)
    sheet.pencil(placed.cell, :rub_out)
  }

  expect hint(sheet) == hint(Sheet(board))
}
