import ./dolls { Character }
import ./model
import ./solver

fn expect_fair(level: Level) {
  answer = solver.solve(level.puzzle) else panic("{level.title} can't be solved")
  expect model.all_answers(level.puzzle) == [answer.drawn()]
  expect level.puzzle.faces.size <= Character.all.size

  // The claim of one answer counts every clue, even one that the player couldn't see.
  places = level.puzzle.faces.map(it => it.cell) + level.puzzle.numbers.map(it => it.cell)
  expect Set.of(places).size == places.size
  expect places.all(it => max(it.column, it.row) < level.puzzle.side)
}

test "each puzzle on the shelf has just one answer, which takes no guessing" {
  set_time_limit(120s)
  expect shelf.size == 24 and chapters.map(it => it.first) == [1, 5, 13, 21]
  expect_fair(shelf[each(0..24)])
}

test "a new family of each size has just one answer, which takes no guessing" {
  set_time_limit(120s)
  expect_fair(PuzzleId.fresh(Span.all[each(0..3)], each(0..3)).level())
}

test "even the largest new family has a different name for each doll" {
  most = recipe(Span.all[each(0..3)]).most_dolls
  expect Set.of(List.filled_by(most, doll => dolls.name(doll))).size == most
}

test "a code names its puzzle" {
  code = each("1", "24", "2027-01-08", "small-0", "large-481516")
  expect from_code(code)?.code() == code
}

test "a code that names no puzzle is refused" {
  expect from_code(each("", "0", "25", "-1", "huge-3", "small-", "small--1", "2027-02-30")) is none
  expect from_code("small-99999999999999999999") is none
}

test "the shelf leads on to new families" {
  expect PuzzleId.on_shelf(23).next(7) == :on_shelf(24)
  expect PuzzleId.on_shelf(24).next(7) == :fresh(:large, 7)
  expect PuzzleId.fresh(:small, 1).next(7) == :fresh(:small, 7)
}
