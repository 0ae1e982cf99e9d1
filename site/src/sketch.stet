// What's saved of a board.
import json { Json }
import ./board { Board }
import ./catalog { PuzzleId }
import ./grid { Outline }
import ./puzzle { Puzzle }
import ./unfinished

pub data Sketch { outlines: List<Outline> = [], listing: Listing? = none }
Sketch is Json

// What Puzzles needs in order to list an unfinished daily or new family, whose clues would take too
// long to make again. It's saved in one piece with the outlines, so neither is ever out of date.
pub data Listing { clues: Puzzle, changed_at: Int }
Listing is Json

// A sketch is saved under this and its puzzle's code.
pub const prefix = "sketch-"

pub fn key_for(id: PuzzleId) -> Text { prefix + id.code() }

pub fn Sketch.of(id: PuzzleId, board: Board, changed_at: Int) -> Sketch {
  if id is :on_shelf(_) or unfinished.count(board) is none {
    return Sketch { outlines: board.drawn() }
  }

  Sketch { outlines: board.drawn(), listing: Listing { clues: board.puzzle, changed_at } }
}

// What's saved is drawn again under the rules, so it needn't be trusted.
pub fn Sketch.on(self, puzzle: Puzzle) -> Board { Board.of(puzzle, @outlines) }

// The board that a move makes is the one that the player sees next, and after a reload.
pub proof fn is_kept(id: PuzzleId, board: Board, changed_at: Int) {
  spec saved = Sketch.of(id, board, changed_at)
  claim saved.on(board.puzzle) == board
  claim json.try_decode<Sketch>(json.encode(saved)) == saved
}
