import ./grid { Cell }
import ./helpers { box, sample, sample_answer }
import ./model
import ./puzzle { Face, Number, parse }

fn solution(picture: Str) -> List<Outline>? {
  solve(parse(picture) else panic("it's a puzzle"))?.drawn()
}

test "the faces alone can settle a puzzle" {
  expect solution("(1) . .\n. (0) .\n. . .") == [box(0, 0, 2, 2), box(1, 1, 1, 1)]
}

test "a puzzle with several answers, or none, isn't solved" {
  expect solution("(0) .\n. .") is none
  expect solution("(0) 2\n. .") is none
  expect solution("(1) .\n. 1") is none
}

test "the sample's answer is the only one" {
  expect model.all_answers(sample()) == [sample_answer()]
  expect solve(sample())?.drawn() == sample_answer()
}

type Place = Int where 0 <= it < 6
data Sketch { from: (Place, Place), to: (Place, Place) }

fn cell_at(place: (Place, Place)) -> Cell { Cell { column: place.0, row: place.1 } }

// The clues come from a family that keeps the rules, so there's an answer, and often several.
fn puzzle_from(sketches: [Sketch], numbered: [(Place, Place)]) -> Puzzle {
  var outlines = List<Outline>(), faces = List<Face>()
  for sketch in sketches {
    outline = Outline.between(cell_at(sketch.from), cell_at(sketch.to))
    if outlines.size == 4 or outlines.any(it => clash(it, outline) is not none) { continue }
    outlines.push(outline)
    faces.push(Face { cell: cell_at(sketch.from), children: 0 })
  }

  board = Board.of(Puzzle { side: 6, faces, numbers: [] }, outlines)
  for doll in 0..faces.size { faces[doll].children = nesting.children_of(board, doll).size }
  numbers = numbered.map(cell_at).map(cell => Number { cell, depth: nesting.depth_at(board, cell) })
  Puzzle { side: 6, faces, numbers }
}

test "no outline that's in an answer is ever ruled out" (
  is_wrapped: Bool,
  sketches: List<Sketch>,
  numbered: List<(Place, Place)>,
) {
  wrapper: List<Sketch> = if is_wrapped { [Sketch { from: (5, 0), to: (0, 5) }] } else { [] }
  puzzle = puzzle_from(wrapper + sketches, numbered)
  var options = Options(puzzle, List.filled_by(puzzle.faces.size, doll => candidates(puzzle, doll)))
  while options.narrow(puzzle, reasons(puzzle)) {}
  answers = model.all_answers(puzzle)
  expect not answers.is_empty()
  for answer in answers {
    for doll, outline in answer { expect options.outlines[doll].has(outline) }
  }
}
