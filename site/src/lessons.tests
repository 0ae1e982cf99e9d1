import ./model
import ./solver

test "each lesson has just one answer, which takes no guessing" {
  for level in levels {
    answer = solver.solve(level.puzzle) else panic("{level.title} can't be solved")
    expect model.all_answers(level.puzzle) == [answer.drawn()]
  }
}
