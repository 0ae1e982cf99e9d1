// What's saved of a board and its marks.
import json { Json }
import ./board { Board }
import ./catalog { PuzzleId }
import ./grid { Outline }
import ./puzzle { Puzzle }
import ./sheet { PlacedMark, Sheet }
import ./unfinished

pub data Sketch {
  outlines: List<Outline> = [],
  marks: List<PlacedMark> = [],
  listing: Listing? = none,
}

// Players' saves have the marks under this name.
Sketch is Json { marks as "notes" }

// What Puzzles needs in order to list an unfinished daily or new family, whose clues would take too
// long to make again. It's saved in one piece with the outlines, so neither is ever out of date.
pub data Listing { clues: Puzzle, changed_at: Int }
Listing is Json

// A sketch is saved under this and its puzzle's code.
pub const prefix = "sketch-"

pub fn key_for(id: PuzzleId) -> Text { prefix + id.code() }

pub fn Sketch.of(id: PuzzleId, sheet: Sheet, changed_at: Int) -> Sketch {
  (outlines, marks) = (sheet.board.drawn(), sheet.placed_marks())
  if id is :on_shelf(_) or unfinished.count(sheet) is none { return Sketch { outlines, marks } }
  Sketch { outlines, marks, listing: Listing { clues: sheet.board.puzzle, changed_at } }
}

// What's saved is drawn again under the rules, so it needn't be trusted.
pub fn Sketch.on(self, puzzle: Puzzle) -> Sheet {
  // Whatever the marks are, they make no difference to the outlines.
  claim result.board == Board.of(puzzle, @outlines)

  Sheet.of(Board.of(puzzle, @outlines), @marks)
}

// The outlines and marks that a move makes are those that the player sees next, and after a reload.
pub proof fn is_kept(id: PuzzleId, sheet: Sheet, changed_at: Int) {
  spec saved = Sketch.of(id, sheet, changed_at)
  claim saved.on(sheet.board.puzzle) == sheet
  claim json.try_decode<Sketch>(json.encode(saved)) == saved
}
