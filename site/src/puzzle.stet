// A puzzle's clues, and the little text pictures that puzzles are written in.
import json { Json }
import ./grid { Cell, Coordinate, Outline, encloses, max_side }

pub type Side = Int where 1 <= it <= max_side

// A face sits in a corner of her doll, and counts the dolls that are directly inside it.
pub data Face { cell: Cell, children: Int }
Face is Json

// A plain number counts all the dolls that enclose its cell.
pub data Number { cell: Cell, depth: Int }
Number is Json

// The board is square. There's one doll for each face, so a doll is known by her face's index.
pub data Puzzle { side: Side, faces: List<Face>, numbers: List<Number> }
Puzzle is Json

pub fn Puzzle.has_room_for(self, outline: Outline) -> Bool {
  claim result == every x: Int, y: Int {
    if encloses(outline, x, y) { 0 <= x < @side and 0 <= y < @side }
  }

  prove encloses(outline, outline.right, outline.bottom)
  outline.right < @side and outline.bottom < @side
}

pub fn Puzzle.doll_at(self, cell: Cell) -> Int? {
  claim (result is none) == every face in @faces { face.cell != cell }
  claim if result is some(doll) { @faces.get(doll)?.cell == cell }

  @faces.find_where(face => face.cell == cell)
}

// Lists the cells of a board, in reading order.
pub fn cells(side: Side) -> List<Cell> {
  claim every cell: Cell { result.has(cell) == (cell.column < side and cell.row < side) }

  var found = List<Cell>()
  for row in 0..side {
    for column in 0..side {
      invariant every cell: Cell {
        found.has(cell)
          == (cell.column < side and (cell.row < row or (cell.row == row and cell.column < column)))
      }

      found.push(Cell { column, row })
    }
  }

  found
}

// Reads a square picture, in which "." is an empty cell, "2" is a number and "(2)" is a face.
pub fn parse(picture: Str) -> Puzzle? {
  rows = picture.lines()
  side = try Side.of(rows.size)
  var puzzle = Puzzle { side, faces: [], numbers: [] }
  for row, line in rows {
    marks = line.words().list()
    if marks.size != side { return none }
    for column, mark in marks {
      cell = Cell { column: try Coordinate.of(column), row: try Coordinate.of(row) }
      if mark.strip_prefix("(") is some(rest) {
        children = try (try rest.strip_suffix(")")).parse_digits(10)
        puzzle.faces.push(Face { cell, children })
      } else if mark != "." {
        puzzle.numbers.push(Number { cell, depth: try mark.parse_digits(10) })
      }
    }
  }

  puzzle
}

// A puzzle as it's offered to the player, with a title and perhaps some advice.
pub data Level { title: Text, tip: Text, puzzle: Puzzle }

// This is for pictures that are written in the source, so a bad one stops the build.
pub fn Level.new(title: Str, picture: Str, tip: Str = "") -> Level {
  Level { title, tip, puzzle: parse(picture) else panic("a level's picture isn't a puzzle") }
}
