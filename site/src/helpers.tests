import ./board { Board }
import ./grid { Cell, Coordinate, Outline }
import ./puzzle { Puzzle }
import ./sheet { PlacedMark }
import ./solver

pub fn at(column: Coordinate, row: Coordinate) -> Cell { Cell { column, row } }

pub fn box(left: Coordinate, top: Coordinate, right: Coordinate, bottom: Coordinate) -> Outline {
  Outline { left, top, right, bottom }
}

pub fn reach(face: Cell, end: Cell) -> PlacedMark { PlacedMark { cell: face, mark: :reach(end) } }

pub fn depth(cell: Cell, dolls: Int) -> PlacedMark { PlacedMark { cell, mark: :depth(dolls) } }

pub fn answer_to(clues: Puzzle) -> Board { solver.solve(clues) else panic("it can be solved") }

// Doll 0 holds dolls 1 and 3, and doll 1 holds doll 2.
pub fn sample() -> Puzzle {
  picture = """
    (2) .   .   .  .  .   .
     .  (1) .   .  .  1   .
     .  .   (0) .  .  2   .
     .  .   3   .  .  (0) .
     .  .   .   2  .  1   .
     .  .   .   .  .  .   1
     0  .   .   .  .  .   .
    """
  puzzle.parse(picture) else panic("the sample is a puzzle")
}

pub fn sample_answer() -> List<Outline> {
  [box(0, 0, 6, 5), box(1, 1, 3, 4), box(2, 2, 2, 3), box(5, 2, 5, 3)]
}
