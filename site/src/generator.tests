import ./helpers { answer_to }
import ./model

const small = Recipe { side: 7, fewest_dolls: 4, most_dolls: 6, generations: 3, spare_numbers: 0 }

test "a new puzzle has just one answer, which is the solver's" {
  puzzle = generate(small, each(0..30))
  answer = answer_to(puzzle)
  expect model.all_answers(puzzle) == [answer.drawn()]
  expect 4 <= puzzle.faces.size <= 6
  expect puzzle.faces.any(face => nesting.depth_at(answer, face.cell) >= 3)
}

test "no number can be spared, unless the recipe asks for some" {
  puzzle = generate(small, 1)
  for number in puzzle.numbers {
    fewer = puzzle.numbers.filter(other => other != number)
    expect solver.solve(Puzzle { ..puzzle, numbers: fewer }) is none
  }

  expect generate(Recipe { ..small, spare_numbers: 3 }, 1).numbers.size == puzzle.numbers.size + 3
}

test "a seed always gives the same puzzle, and another seed gives another" {
  expect generate(small, 5) == generate(small, 5)
  expect generate(small, 5) != generate(small, 6)
}
