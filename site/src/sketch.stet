// What's saved of a board.
import json { Json }
import ./board { Board }
import ./catalog { PuzzleId }
import ./grid { Outline }
import ./puzzle { Puzzle }

pub data Sketch { outlines: List<Outline> = [] }
Sketch is Json

// A sketch is saved under this and its puzzle's code.
pub const prefix = "sketch-"

pub fn key_for(id: PuzzleId) -> Text { prefix + id.code() }

pub fn Sketch.of(board: Board) -> Sketch { Sketch { outlines: board.drawn() } }

// What's saved is drawn again under the rules, so it needn't be trusted.
pub fn Sketch.on(self, puzzle: Puzzle) -> Board { Board.of(puzzle, @outlines) }

// The board that a move makes is the one that the player sees next, and after a reload.
pub proof fn is_kept(board: Board) {
  claim Sketch.of(board).on(board.puzzle) == board
  claim json.try_decode<Sketch>(json.encode(Sketch.of(board))) == Sketch.of(board)
}
