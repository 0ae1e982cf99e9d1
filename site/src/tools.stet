// What each gesture does to the board, with each of the two tools.
import ./board { Board }
import ./grid { Cell, Outline }
import ./nesting
import ./sheet { Sheet, Stroke }

// A span joins two corners. It's the end of a drag, or a tap after a corner has been picked.
pub type Gesture =
  | tap(Cell)
  | begin_drag(Cell)
  | span(from: Cell, to: Cell)
  | rub_out(Cell)
  | digit(Cell, Int)

// Picking a corner only begins an outline or a reach. Drawing, erasing and penciling are moves.
pub type Effect =
  | nothing
  | pick(corner: Cell)
  | draw(Outline)
  | erase(doll: Int)
  | pencil(Cell, Stroke)

// The outliner draws dolls. It's the tool in hand while the pencil is off.
pub fn outliner(board: Board, gesture: Gesture) -> Effect {
  match gesture {
    :tap(cell) if board.drawn_at(cell) is some(doll) => :erase(doll)
    :tap(cell) | :begin_drag(cell) => :pick(fixed_corner(board, cell))

    // Ending where it began, on a cell with no face, is a change of mind and not a mistake.
    :span(from, to) if from == to and board.puzzle.doll_at(to) is none => :nothing
    :span(from, to) => :draw(Outline.between(from, to))
    :rub_out(cell) if innermost_around(board, cell) is some(doll) => :erase(doll)
    :rub_out(_) | :digit(_, _) => :nothing
  }
}

// Taking hold of a doll's far corner resizes her, so the outline starts from her face.
fn fixed_corner(board: Board, cell: Cell) -> Cell {
  held = board.dolls().first_where(doll => board.far_corner(doll) == cell) else return cell
  board.puzzle.faces[held].cell
}

fn innermost_around(board: Board, cell: Cell) -> Int? {
  (try nesting.outermost_first(board).last_where(((_, outline)) => outline.covers(cell))).0
}

// The pencil makes marks. The sheet refuses or ignores a stroke that doesn't suit its cell.
pub fn pencil(sheet: Sheet, gesture: Gesture) -> Effect {
  board = sheet.board
  match gesture {
    :tap(cell) if board.puzzle.doll_at(cell) is none => :pencil(cell, :count_on)
    :tap(cell) if board.sleeper_at(cell) is not none and not sheet.marks.has(cell) => :pick(cell)
    :tap(cell) | :rub_out(cell) => :pencil(cell, :rub_out)
    :begin_drag(cell) => :pick(cell)
    :span(from, to) => :pencil(from, :reach_to(to))
    :digit(cell, depth) => :pencil(cell, :write(depth))
  }
}
